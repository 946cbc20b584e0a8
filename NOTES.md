# Notes

## Open questions

None.

## Rules that must always hold

Who may do what:

- A **visitor** can only sign in or join.
- A **member** sees the teams, the schedule, the standings, and all of any game that has both books in.
- A **scorer** is a member who keeps one team's book. For that team's games, they hand in the book, concede innings, leave notes and forfeit.
- A **commissioner** manages the teams, the scorers, the schedule and the accounts, rules on innings, and declares and lifts forfeits. Only commissioners see email addresses.

The books:

1. Until both books are in, nobody sees a book but the person who entered it, not even a commissioner.
2. Only a team's own scorer can enter its book, and only the person who entered it can correct it.
3. One person never enters both books of a game, even if they change teams.
4. Once both books are in, neither one ever changes.
5. No book is taken before its game starts.

Disputes:

6. The top and the bottom of an inning are settled separately. Only a half-inning on which the books differ can be settled, and it's settled once. No concession or ruling is taken back.
7. A scorer concedes only for their own team, and only at whichever of the two books' numbers is worse for it: the lower if it was batting, and the higher if it was fielding. So no concession raises that team's lowest possible total, or lowers its rival's highest.
8. Only a commissioner rules, and only at one of the two books' numbers or one between them.
9. A commissioner is *neutral* in a game unless they score for one of its teams, or entered one of its books. Only a neutral one rules on it or strikes it.

The standings:

10. A disputed game counts as won only when one team's lowest possible total exceeds the other's highest, and then it counts at once.
11. No concession or ruling takes away a win that has been counted.
12. None of a game's runs count until every half-inning is agreed or settled.

The league:

13. Only a commissioner changes the teams, the scorers or the schedule.
14. A game is between two different teams, which never change. Once it has a book, it can't be moved or removed.
15. Nobody takes themselves off a team that has any game on the schedule, whether upcoming, played or struck. Another commissioner has to.

Notes:

16. No note is added for someone who already has 30 on that game, over all its half-innings, as a scorer or a commissioner.

Forfeits:

17. A game counts once at most: by its two books or by a forfeit, never both, even if the second book and a forfeit arrive at once.
18. Only a team's own scorer or a neutral commissioner makes it forfeit, and only a neutral commissioner undoes that, by any route. So a forfeited game takes no book or correction, and can't be moved, removed or struck.
19. Forfeiting and lifting never change a sealed book, or give away anything of its numbers.
20. "Forfeit remaining games" forfeits all of the games that its question listed or none of them, even if one changes at that moment.
21. It changes no game that its question didn't list.

Accounts:

22. Nobody is chosen in "Add a scorer" without their whole real address in view, set apart from their name, in each choice and again before confirming.
23. People may choose any name, but none hides or reverses an address, or hides the button that takes them off a team.
24. Once a commissioner who has accepted is disabled or demoted, no invitation that's then open makes a commissioner, unless a commissioner grants that again.

Rulings:

25. Nobody gives a game its result by a ruling that they chose on being told that it wouldn't, without being stopped first.

## Other rules

- A server holds one league's one season.
- Anyone can join, and follow the league as a member.
- Under Teams and People, a person's name is cut off after two lines.
- In "Add a scorer", someone has to be picked from the list. Typing again takes the pick back.
- A person scores for at most one team. A team may have several scorers. The first to hand in a game's book speaks for them all, and any of them can concede.
- A commissioner may put themselves on a team, leave one that has no games, and move or remove their own team's game while it has no book and isn't forfeited.
- A commissioner who puts themselves on a team that has games is asked first, and told that it will take another to rule on those games, or to take them off.
- When a commissioner who has accepted is disabled or demoted, everyone who is still only invited as a commissioner becomes an invited member in the same change, whoever invited them. Their links and teams stay. That includes demoting one who is already disabled, but not disabling them a second time.
- People then names them to the commissioner who did it, until each is made a commissioner again or that screen is left.
- Disabling an account takes that person off their team. The books that they entered stay.
- A team can't have two games that start at the same moment, and can't be removed while it has games.
- No team is added or renamed with another's name. Names are compared without case, invisible characters or spaces at their ends, and any run of spaces of any kind counts as one. Teams that an earlier build let share a name stay until they're renamed.
- If a game has gone wrong, a commissioner strikes all of it from the standings, with a reason that everyone sees, and can schedule it again.
- Only a game that has a book can be struck. A struck game takes no books, concessions, rulings or notes. A commissioner can restore it, unless one of its teams now has another game at the same time.
- "Restore" always asks first, and lists the two teams' other games that aren't struck, from the earliest. It can't be confirmed until that list has loaded.
- A game's scorers, and a commissioner who could rule on it, can leave notes on a half-inning until it's settled. Every member sees them, and they can't be edited or removed.
- A note that's over the limit is refused with a message that gives the limit, and stays in its box. Notes that an earlier build saved all stay, and count toward the 30.
- A book is overdue from 24 hours after its game starts, unless the game is struck or forfeited. Commissioners are then told that it's missing, and a neutral one is offered a forfeit in plain view on the game's page. The app sends no reminders by mail.
- "Games pending" shows how many of a team's own books are overdue, which changes no place.
- A game can be forfeited before or after it starts, unless it has both books, is struck or is already forfeited. Nothing is forfeited automatically, and of two that arrive at once, the first stands.
- A scorer forfeits for their own team only, and not if they entered the rival's book. A neutral commissioner declares a forfeit against either team or both, even one whose book is in.
- A forfeit needs a reason, of up to 500 characters and not blank. Every member sees who forfeited, who recorded it, when and why.
- The page asks before a forfeit, and gives the result that will count. If the game has gained a book or been moved since the question opened, the person is stopped and asked to look again. Its start time passing, a corrected book or a renamed team doesn't stop them.
- A forfeited game is in nobody's "Waiting on you". A book that's in stays sealed, and its scorer can still read it.
- A forfeited game is listed among the finished ones, as "Forfeit" with its score or as "Double forfeit". It keeps its place on the schedule, so it's listed by its start, and neither team can have another game at that moment.
- On the first screen, a forfeited game stays under "Coming up", marked as a forfeit, until its start, and then joins "Latest games". The Games page has it under "Played" throughout.
- Under Teams, a commissioner can forfeit a team's *remaining* games at once, with one reason. They're its games, past or upcoming, for which it hasn't handed in its book, and which aren't struck or forfeited. Each gets an ordinary forfeit, which is lifted by itself. Nothing marks the team as having quit.
- That question lists the games from the earliest, with each one's opponent and start. If there are none it says so, and there's nothing to confirm.
- It lists only the games that this commissioner could forfeit one at a time, as rule 18 says, and names the rest apart, as needing another commissioner. So one who scores for the team itself can forfeit its games, but for any in which they entered the rival's book.
- If that list would now be different, or a listed game has gained a book or been moved, the commissioner is stopped and asked to look again. A start time passing, a corrected book, a renamed team or a change to any other game doesn't stop them.
- A neutral commissioner can lift a forfeit, whoever recorded it, after a question. The game is then just as it was, and shows no trace of the forfeit. A screen that's behind can't lift a later forfeit than the one it shows.
- A forfeit counts at once as a 7–0 win for the other team, runs included. A double forfeit is a loss for each, with no runs, and adds to each one's forfeits.
- If a scorer would concede at their own book's number, their card says that they'd give up the better one in the other book.
- A concession that an earlier build saved keeps its number, even if that's the better one.
- If both scorers concede a half-inning at once, the first to arrive stands.
- Someone who was told that a concession or a ruling would leave the game too close to call is stopped, and asked to look again, if it would by then give the game a result.
- For a ruling, what counts is what they were told on choosing the number, however long ago the page heard of the change. The number and the reason stay, and the next press saves them. Choosing another number counts as looking again.
- A half-typed book stays on the device until it's handed in, canceled or discarded, or its scorer signs out. It may also be erased once their session has ended, to keep it off a shared device. If the book has been handed in or corrected elsewhere meanwhile, that typing is only listed, to copy.
- An open correction takes in one that its scorer makes on another device. The boxes that they've typed in keep their numbers, and their first press is stopped so that they can check.
- A half-inning that a book doesn't have, such as an unplayed bottom of the 7th, counts as 0 runs. So a blank and a 0 agree.
- A book has 1 to 30 innings, and a half-inning has 0 to 99 runs. The form refuses a blank box that comes before the last number.
- A game that ends level is a tie, which counts as half a win.
- Teams rank by their share of wins, then by wins less losses, then by fewer forfeits, and then by run difference. A team with no result yet ranks as if at .500. Games behind are counted from the team with the most wins less losses.
- A board keeps its teams and totals in view at any length, and shows when its innings scroll.
- A long word in a name, a field, a note or a reason wraps inside its box, and doesn't make the page scroll sideways. A table scrolls by itself instead.
