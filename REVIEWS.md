# Reviews

## 2027-01-09, at 0b5bf1b

I found three bugs, all on the page or in names. I found no wrong standings, lost data or leak of a sealed book, and no bug in "Forfeit remaining games".

### What I tried

- **The built server,** with 30 teams and 870 games, where each list took under 5 ms. I tried a stranger, an ordinary member, a repeated call, two commissioners demoting each other at once, and a kill and restart. In 40 races between two bulk forfeits and a second book, just one of the three was saved each time, and in full.
- **Open questions and forms,** while games were added, forfeited, lifted, moved or given a book, and through outages, reloads, a restart, a double press and a change of team.
- **Odd input:** invisible reasons, look-alike names, odd numbers in a book, 30 innings of 99 runs, the years 1 to 20277, and clock changes.
- **Accounts and screens:** repeated invitations, a shared device, start times passing on an open page, and pictures at a phone's width.

### Bugs, worst first

**1. A ruling that was said to leave the game too close to call decides it, with no stop.**

- Input: the Otters, who are away, hand in 2, 0, 2, 3 by half-inning, and the Herons hand in 0, 0, 0, 3. A commissioner opens "Rule on the top of the 1st" and chooses 2. The dialog says "The game will still be too close to call." The Otters' scorer then concedes the top of the 2nd, and 0.2 seconds later the commissioner presses "Make ruling".
- Right answer: they're stopped and asked to look again. NOTES.md promises that to "someone who was told that a concession or a ruling would leave the game too close to call", and a ruling can't be undone.
- What it did: it saved the ruling, and the game went into the standings as final, Herons 3–2. The gray line in the dialog had changed to "That makes it final" just before the press, and nothing else warned them. It was the same after 1 and 5 seconds. They were stopped only when the press came before the page heard of the concession.

**2. Two teams can have what reads as the same name.**

- Input: with "Red Sox" in the league, add "Red&nbsp;&nbsp;Sox" under Teams, with two spaces between the words. One no-break space does the same.
- Right answer: "Another team has that name", as "RED SOX" and a trailing space get. NOTES.md says that no two teams share a name.
- What it did: it added the team. Teams, the standings and the choices in "Add a game" each show "Red Sox" twice, with nothing to tell them apart.

**3. A strike's reason runs off a phone's screen.**

- Input: strike a game with "Ineligible player, see https://docs.example.com/document/d/1BxiMVs0XRA5nFMdKvBdBZjgmUUqptlbs74OgvE2upms/edit", and open it 390 pixels wide.
- Right answer: the reason wraps inside its notice, as a forfeit's does. NOTES.md says that everyone sees it.
- What it did: the reason was 630 pixels wide. It ran out of the notice and off the screen, and the whole page scrolled sideways.

### For the owner to decide

I saw each of these. They follow the rules as written, but could hurt someone.

- **A commissioner who scores can fix their own team's game.** One removed yesterday's game before either book was in. One took the rival's scorer off, put a second account in their place, and got a final 9–0 win. README.md says that commissioners are trusted.
- **A team that isn't told of a forfeit may turn up.** "Coming up" has three places for the whole league, and its "See all" leaves out forfeits. With three Herons–Otters forfeits ahead of it, the Newts' forfeit was in neither list, and their real game wasn't on the first screen.
- **A team that quits keeps its opponents' time slots.** A new game for the Otters at the time of a forfeited one is refused, until that forfeit is lifted and its game moved or removed.
- **A scorer can be told "you can correct it", and have no chance to.** If the rival's book arrives while that question is open, its words stay as they were, and "Hand it in" opens both books for good.
- **A team that lost 20–0 can make it 7–0,** by forfeiting in place of handing in its book. That costs the winner 13 runs of difference.
- **A lifted forfeit leaves no trace** on the game's page, so nobody can see who lifted it.
- **A game that's replayed and then restored counts twice,** once the commissioner confirms the warning.
- **Every account that ADMIN_EMAIL adds is named "Commissioner",** and there's no way to rename one. With two of them, a ruling or a forfeit doesn't say whose it was.
- **On a phone, a board names its teams by their initials,** so the Otters and the Owls are both "O".
