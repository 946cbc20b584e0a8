.lines { gap: .5rem }
