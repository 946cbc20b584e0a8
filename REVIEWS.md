# Reviews

## 2027-01-09, at 0b5bf1b

I found three bugs, all on the page or in names. I found no wrong standings, lost data or leak of a sealed book, and no bug in "Forfeit remaining games".

### What I tried

- **The built server,** with 30 teams and 870 games, where each list took under 5 ms. I tried a stranger, an ordinary member, a repeated call, two commissioners demoting each other at once, and a kill and restart. In 40 races between two bulk forfeits and a second book, just one of the three was saved each time, and in full.
- **Open questions and forms,** while games were added, forfeited, lifted, moved or given a book, and through outages, reloads, a restart, a double press and a change of team.
- **Odd input:** invisible reasons, look-alike names, odd numbers in a book, 30 innings of 99 runs, the years 1 to 20277, and clock changes.
- **Accounts and screens:** repeated invitations, a shared device, start times passing on an open page, and pictures at a phone's width.

### Bugs, worst first

**1. A ruling that was said to leave the game too close to call decides it, with no stop.**

- Input: the Otters, who are away, hand in 2, 0, 2, 3 by half-inning, and the Herons hand in 0, 0, 0, 3. A commissioner opens "Rule on the top of the 1st" and chooses 2. The dialog says "The game will still be too close to call." The Otters' scorer then concedes the top of the 2nd, and 0.2 seconds later the commissioner presses "Make ruling".
- Right answer: they're stopped and asked to look again. NOTES.md promises that to "someone who was told that a concession or a ruling would leave the game too close to call", and a ruling can't be undone.
- What it did: it saved the ruling, and the game went into the standings as final, Herons 3–2. The gray line in the dialog had changed to "That makes it final" just before the press, and nothing else warned them. It was the same after 1 and 5 seconds. They were stopped only when the press came before the page heard of the concession.

**2. Two teams can have what reads as the same name.**

- Input: with "Red Sox" in the league, add "Red&nbsp;&nbsp;Sox" under Teams, with two spaces between the words. One no-break space does the same.
- Right answer: "Another team has that name", as "RED SOX" and a trailing space get. NOTES.md says that no two teams share a name.
- What it did: it added the team. Teams, the standings and the choices in "Add a game" each show "Red Sox" twice, with nothing to tell them apart.

**3. A strike's reason runs off a phone's screen.**

- Input: strike a game with "Ineligible player, see https://docs.example.com/document/d/1BxiMVs0XRA5nFMdKvBdBZjgmUUqptlbs74OgvE2upms/edit", and open it 390 pixels wide.
- Right answer: the reason wraps inside its notice, as a forfeit's does. NOTES.md says that everyone sees it.
- What it did: the reason was 630 pixels wide. It ran out of the notice and off the screen, and the whole page scrolled sideways.

### For the owner to decide

I saw each of these. They follow the rules as written, but could hurt someone.

- **A commissioner who scores can fix their own team's game.** One removed yesterday's game before either book was in. One took the rival's scorer off, put a second account in their place, and got a final 9–0 win. README.md says that commissioners are trusted.
- **A team that isn't told of a forfeit may turn up.** "Coming up" has three places for the whole league, and its "See all" leaves out forfeits. With three Herons–Otters forfeits ahead of it, the Newts' forfeit was in neither list, and their real game wasn't on the first screen.
- **A team that quits keeps its opponents' time slots.** A new game for the Otters at the time of a forfeited one is refused, until that forfeit is lifted and its game moved or removed.
- **A scorer can be told "you can correct it", and have no chance to.** If the rival's book arrives while that question is open, its words stay as they were, and "Hand it in" opens both books for good.
- **A team that lost 20–0 can make it 7–0,** by forfeiting in place of handing in its book. That costs the winner 13 runs of difference.
- **A lifted forfeit leaves no trace** on the game's page, so nobody can see who lifted it.
- **A game that's replayed and then restored counts twice,** once the commissioner confirms the warning.
- **Every account that ADMIN_EMAIL adds is named "Commissioner",** and there's no way to rename one. With two of them, a ruling or a forfeit doesn't say whose it was.
- **On a phone, a board names its teams by their initials,** so the Otters and the Owls are both "O".

## 2027-01-09, at f27cda4

This second review looked where the one above didn't. I found three more bugs, all on the page, and no wrong standings, lost saved data or leak of a sealed book. The code hasn't changed since that review, and I didn't try its bugs again.

### What I tried

- **Half-typed books,** through a session's end, a new password, a second tab, a doubleheader, being taken off a team, and a correction that another device shortened.
- **The built server in Chromium, on a slow network:** typing before the script had loaded or during a save, leaving or reloading during a hand-in, and two teammates handing in at once.
- **Accounts:** names that strangers choose, invitations that had expired or whose sender was disabled, and restarts with ADMIN_EMAIL naming a member or a disabled commissioner.
- **Screens** from 320 to 768 pixels wide with long names, extra innings, dark mode, and names with HTML or right-to-left text.
- **Running it:** README.md's first command and its mailed link, and a second server on the same data. The data folder was reached through a link, and its log was cut short, damaged or missing. The server kept the data, warned or refused to start.

### Bugs, worst first

**1. A stranger can pass for someone else in "Add a scorer", even when the commissioner searches by email.**

- Input: mallory@example.com joins with the name "Cy Young (cy@example.com)" followed by 74 em spaces (U+2003). Cy has no account yet. At 390 pixels wide, a commissioner presses "Add a scorer" for the Otters, types cy@example.com, picks the one match and confirms.
- Right answer: the commissioner sees the account's real address before confirming. Anyone can join under any name, so the confirmed address is all that says who will keep the team's book.
- What it did: both the choice and the filled-in box read just "Cy Young (cy@example.com)", as Cy's own would. The real address was far off the screen, and the only sign was a scroll bar under the choice. Mallory became the Otters' scorer, and handed in a 0–9 loss for them. The name also pushed the button that takes them off the team out of view.

**2. A half-typed book is erased if its scorer's session ends.**

- Input: a scorer who signed in 29 days and 23 hours ago types some innings, and closes the tab. Two hours later they open the game and sign in again. Or they type six innings, change their password on another device, reload and sign in. I saw the first in a scene, and the second on the built server too.
- Right answer: the numbers are still there. NOTES.md says that a half-typed book stays "until it's handed in, canceled or discarded, or its scorer signs out", and they did none of those. Every session ends 30 days after its sign-in.
- What it did: the boxes were empty, and the numbers weren't listed to copy. It said only "Your last change may not have been saved before you left." The typing survived only if they signed in again without leaving or reloading the page.

**3. In a long game, the reason that a book was refused is out of view.**

- Input: in a window 700 pixels wide, type a book of 14 innings, leave the top of the 14th blank, and press "Hand in book".
- Right answer: "Fill in the top of the 14th. If nobody scored, enter 0." can be read, as it can with seven innings.
- What it did: the box turned red, with no words in view. The message had scrolled off to the left, along with the teams' names. With 10 innings at that width, or 11 at 768 pixels, its start was cut off.

### For the owner to decide

I saw each of these. No written rule forbids them, but they could hurt someone.

- **Disabling a commissioner leaves their invitations open.** One invited a second address as a commissioner, and was then disabled. The link still worked, and the new account disabled the commissioner who had done it.
- **A season that's scheduled by mistake can only be removed a game at a time.** Scheduling it again a day later added 66 more games to the first 66, and the dialog didn't say that there were any already.
- **"Schedule a season" can start games after midnight, and doesn't show it.** With 12 teams and the times that it suggests, a round's last game was at 12:15 AM the next day.
- **A doubleheader's games look the same in "Waiting on you".** Both read "Feb 28 · Otters at Herons", with no time. If the wrong game's book is the second one in, it can't be corrected.
- **A sealed book can't be mended once its scorer has left.** With that account disabled, the team's new scorer could neither see it nor replace it.
- **Inviting someone again with "No team" leaves them on the team** from their first invitation, though their role is replaced.
- **An expired invitation looks like a live one.** After eight days People still said "Invited", and Teams listed that person as a scorer, with no mark.
- **A member can take any name, for good.** One joined as "Commissioner". A right-to-left override (U+202E) in a scorer's name made "conceded for" read backward for everyone.
