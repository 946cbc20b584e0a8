# Notes

## Rules that must always hold

Who may do what:

1. A **visitor** can only sign in or join. A **member** sees the teams, the schedule, the standings, and all of any game that has both books in.
2. A **scorer** is a member who keeps one team's book. They hand it in, concede, leave notes and forfeit for that team alone, and not in a game whose other book they entered.
3. Only a **commissioner** changes the teams, the scorers, the schedule or other people's accounts, or sees email addresses.
4. A commissioner is **neutral** in a game unless they score for one of its teams, or entered one of its books. Only a neutral one rules on it, strikes it or restores it.

The books:

5. Until both books are in, nobody sees a book but the person who entered it, not even a commissioner. Forfeiting and lifting never change it, or give away anything of its numbers.
6. Only a team's own scorer enters its book, and not before the game starts. Only that person can correct it, and they never enter the other book, even if they change teams.
7. Once both books are in, neither one ever changes.

Disputes:

8. The top and the bottom of an inning are settled separately. Only a half-inning on which the books differ is settled, and only once, at one of the two books' numbers or one between them. No concession or ruling is taken back.
9. A scorer concedes only at whichever book's number is worse for their team: the lower if it was batting, and the higher if it was fielding. So no concession raises that team's lowest possible total, or lowers its rival's highest.
10. Someone who was told that a concession or a ruling would leave the game too close to call is stopped first, and asked to look again, if it would by then give the game a result. For a ruling, what counts is what they were told on choosing the number. The number and the reason stay for the next press, and choosing another number counts as looking again.
11. No note is added for someone who already has 30 on that game, over all its half-innings, as a scorer or a commissioner.

The standings:

12. A disputed game counts as won only when one team's lowest possible total exceeds the other's highest, and then it counts at once. No concession or ruling takes that win away.
13. None of a game's runs count until every half-inning is agreed or settled.
14. A game counts once at most: by its two books or by a forfeit, never both, even if the second book and a forfeit arrive at once.

Forfeits:

15. Only a team's own scorer or a neutral commissioner makes it forfeit, one game at a time or all at once. A neutral commissioner may name either team or both, even one whose book is in. Any other commissioner may do only what a scorer could.
16. Only a neutral commissioner undoes a forfeit, by any route. So a forfeited game takes no book or correction, and can't be moved, removed or struck.
17. "Forfeit remaining games" forfeits all of the games that its question listed or none of them, even if one changes at that moment, and changes no other game.

The league:

18. A game is between two different teams, which never change. Once it has a book, it can't be moved or removed.
19. Nobody takes themselves off a team that has any game on the schedule, whether upcoming, played or struck. Another commissioner has to.
20. Nobody is chosen in "Add a scorer" without their whole real address in view, set apart from their name, in each choice and again before confirming.
21. People may choose any name, but none hides or reverses an address, or hides the button that takes them off a team.
22. When a commissioner who has accepted is disabled or demoted, everyone who is still only invited as a commissioner becomes an invited member in the same change, whoever invited them, and keeps their link and team. That includes demoting one who is already disabled, but not disabling them a second time. People names them to whoever did it, until each is made a commissioner again or that screen is left.

## Other rules

People and teams:

- A server holds one league's one season. Anyone can join, and follow it as a member.
- A person scores for at most one team, and a team may have several scorers. The first to hand in a game's book speaks for them all, and any of them can concede.
- In "Add a scorer", someone has to be picked from the list. Typing again takes the pick back.
- A commissioner may put themselves on a team, and leave one that has no games. If it has games they're asked first, and told that it will take another to rule on those, or to take them off.
- Disabling an account takes that person off their team, and enabling it doesn't put them back. The books that they entered stay.
- A team can't have two games that start at the same moment, and can't be removed while it has games.
- No team is added or renamed with another's name. Names are compared without case, invisible characters or spaces at their ends, and any run of spaces of any kind counts as one.

Books and disputes:

- A book has 1 to 30 innings, and a half-inning has 0 to 99 runs. The form refuses a blank box that comes before the last number.
- A half-inning that a book doesn't have, such as an unplayed bottom of the 7th, counts as 0 runs. So a blank and a 0 agree.
- A half-typed book stays on the device until it's handed in, canceled or discarded, or its scorer signs out. If the book has been handed in or corrected elsewhere meanwhile, that typing is only listed, to copy.
- An open correction takes in one that its scorer makes on another device. The boxes that they've typed in keep their numbers, and their first press is stopped so that they can check.
- A book is overdue from 24 hours after its game starts, unless the game is struck or forfeited. Commissioners are then told that it's missing, and a neutral one is offered a forfeit in plain view on the game's page.
- If a scorer would concede at their own book's number, their card says that they'd give up the better one in the other book.
- Of two concessions of a half-inning, or two forfeits of a game, the first to arrive stands.
- Every member sees the notes, and they can't be removed. One that's over the limit is refused with a message that gives the limit, and stays in its box.

Strikes and forfeits:

- A strike or a forfeit needs a reason, of up to 500 characters and not blank. Every member sees who recorded it, when and why.
- Only a game that has a book can be struck, and it can then be scheduled again. It can't be restored while one of its teams has another game at the same time.
- The question before a restore lists the two teams' other games that aren't struck, from the earliest. It can't be confirmed until that list has loaded.
- A game can be forfeited before or after it starts, unless it has both books, is struck or is already forfeited.
- A team's *remaining* games are those, past or upcoming, for which it hasn't handed in its book, and which aren't struck or forfeited. Under Teams, a commissioner can forfeit them at once, with one reason. Each gets an ordinary forfeit, which is lifted by itself.
- That question lists them from the earliest, with each one's opponent and start, and names apart those that need another commissioner. If there are none it says so, and there's nothing to confirm.
- The page asks before any forfeit, and gives the result that will count. The person is stopped and asked to look again if a game in the question has since gained a book or been moved, or its list of games would now be different. A start time passing, a corrected book, a renamed team or a change to any other game doesn't stop them.
- A forfeited game is in nobody's "Waiting on you". Its scorer can still read a book that's in.
- A forfeited game is listed under "Played", as "Forfeit" with its score or as "Double forfeit". It keeps its start, so neither team can have another game at that moment. On the first screen it stays under "Coming up" until then, and then joins "Latest games".
- The page asks before a forfeit is lifted, and the game is then just as it was. A screen that's behind can't lift a later forfeit than the one it shows.

The standings:

- A game that ends level is a tie, which counts as half a win. A double forfeit adds to each team's forfeits.
- Teams rank by their share of wins, then by wins less losses, then by fewer forfeits, and then by run difference. A team with no result yet ranks as if at .500. Games behind are counted from the team with the most wins less losses.
- "Games pending" shows how many of a team's own books are overdue, which changes no place.

The screens:

- Under Teams and People, a person's name is cut off after two lines.
- A board keeps its teams and totals in view at any length, and shows when its innings scroll.
- A long word in a name, a field, a note or a reason wraps inside its box, and doesn't make the page scroll sideways. A table scrolls by itself instead.
