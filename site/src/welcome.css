.welcome {
  display: grid;
  grid-template-columns: minmax(0, 1fr) 23rem;
  gap: 2rem 4rem;
  align-content: center;
  max-width: 68rem;
  min-height: 100dvh;
  margin-inline: auto;
  padding: 2rem 1.25rem;
}
.welcome h1 { font-size: clamp(2.2rem, 5vw, 3.4rem); line-height: 1.05 }
.welcome hgroup p { margin-top: 1rem; font-size: 1.15rem }
.way-in { grid-row: span 2; align-self: center }

@media (max-width: 860px) {
  .welcome { grid-template-columns: minmax(0, 1fr) }
}
