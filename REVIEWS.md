# Reviews

Nothing below is still open. The owner has settled the questions, and each bug is either fixed or
given under Limits in README.md.

## 2027-01-08, at e720c8a

I tried the built site in Chromium, served from a folder. "The usual link" below is the page's address
and `#day=2.1.wren_wolf.bram_fire.osk_flood.horn.bram_dinner.marta_funeral.end`.

### Bugs, worst first

1. **A cut link that's opened in a background tab gives another day, and never says so.**
   - Input: on a first visit, open the usual link without its last character in a background tab, as
     a middle click does. Go to that tab six seconds later, or more.
   - Right: the friend sees "That link doesn't hold a day.", as in the ticket's case 5. Nothing else
     tells them that these aren't the sender's bells and dares.
   - Seen: a new day at dawn, with no message, and the link gone from the address. The message was
     there after 2 and 4 seconds, and gone after 6, 8 and 12. With a kept day it's missed too.
2. **A first visit writes over a day that another tab has just kept.**
   - Input: in a browser with no save, open the plain address and, within a tenth of a second, the
     usual link in a second tab, as "Open all" or a restored session could.
   - Right: the link's day is kept, or the link asks. README.md said that a first visit never writes
     over a save.
   - Seen: both tabs show a random day, with no question or message, and the link is gone from the
     address. That was 15 tries of 15 with the tabs up to 0.1 s apart, 3 of 5 at 0.15 s, and none
     from 0.2 s. Two different links that were opened together lost one of them in 4 tries of 5.
3. **A yes in a tab that couldn't save erases another tab's day, which it never showed.**
   - Input: with storage full and no save, open the usual link in tab A, and hop to the Forge. Free
     the storage, open the plain address in tab B, and hop to the Inn. In A, press "New day" or paste
     a link, and then "Start again".
   - Right: B's day stays, or the question says that it will go. A kept day "is replaced only when you
     agree", and "Give up on this day?" was asked of A's. A move or another try in A does spare B's.
   - Seen: B's day and its move are replaced, in storage and in B, with no word of it.
4. **A link fails partway if its address has a name and password.**
   - Input: on a first visit, open the usual link with `me:pw@` before its host, as for a site that's
     behind a password. Hop to the Inn, and reload.
   - Right: it opens without an error, as the plain address does with `me:pw@`, and a reload doesn't
     follow the link again (README.md).
   - Seen: the day opens with "Something went wrong.", and the link stays in the address. The reload
     asks "Give up on this day?".

### For the owner to decide

- **Should a link have a checksum?** `#day=1.987656102.end` with its last digit lost opens other
  bells, and says nothing.
- **Should a link whose dares can't be won be refused?** The usual link with the muddle
  `wren_wolf.ives_flood.agnes_dinner` opens, and the instructions say that all three can be won. Only
  in the ending does "Show me how" say that it found no way.
- **Should a link stay in the address if its day couldn't be saved?** With storage full or blocked, the
  page warns and the day plays, but a reload can't bring that day back.
- **Should a reload at dawn go back to the dares on a phone?** It keeps the place that was scrolled to,
  so they can be behind the map.

### Nothing wrong was found in

- 100 new days. Each one's link gave a friend the same save, bells and dares, and at 390 by 800 the
  dares ended 687 px down at most.
- Random play of those days, up to 18,827 strikes, against a model that I wrote in Python. It agreed
  with the ending on who took each sound for what, on all 365,779 blames and on every standing. In it,
  each "Show me how" was allowed, reached home and won all three.
- Links with the largest, least and overflowing seeds, odd text, or something after their end.
- A link with Back, Forward, Escape or a reload during its question, or over a villager's card.
- The real clipboard: allowed, denied, and on a page that isn't secure.
- Play in one tab with storage blocked, or full and then freed.

I didn't listen to the sound, or try another browser.

## 2027-01-08, at f758a3c

The code is the same as above, so I left those four bugs, and links, alone. I tried the built site in
Chromium with mouse, touch and key events, and recorded its sound. "The usual link" is as above.

### Bugs

1. **On a phone that's held sideways, a strike loses the secret with no sign of it on the screen.**
   - Input: open the usual link at 800 by 390, scroll down to the milk churn, and strike it once.
   - Right: "Lost by strike 1" and the clue are in view. README.md says that on a phone "the clue and
     any dare that the strike settled stay at the bottom of the screen until the next move". The
     owner asked for that only at 390 by 800, so it may be README.md that says too much.
   - Seen: the churn's notes change color, but the clue's sentence and the lost secret are over 200 px
     below the screen. The loss was out of view with the button at the top, middle or bottom. So was a
     won muddle at the Forge, unless its button was at the very top.

### For the owner to decide

- **Should the ending seem to credit an alarm with a rumor that wasn't won?** Open the usual link with
  `whistle.marta_wedding` for `horn.bram_dinner`, a rumor that 14 of 400 new days had. Hop to the
  Forge, strike the anvil five times, and go home. Marta's second line has "Begun by strike 1, by way
  of Wren's whistle", yet "Have Marta take Wren's whistle for a wedding." is "Not won". The standing is
  right, since the anvil began her errand. An earlier ticket kept that line, before there were dares.
- **Should a laptop show the dares at dawn too?** At 1280 by 720 the secret is below the first screen,
  and at 1024 by 700 all three are. So the first strike can still lose it unread.
- **Should a double click on the map hop?** It zooms, but on the Inn's roof at dawn it also hops there,
  which can't be taken back. A double tap does the same.
- **Should striking a bell cut off a chord that's being listened to?** In the usual day, listen to the
  wind in the abbey bell, and strike the chapel's a second later. Six notes sound, G3 C4 D4 G4 D5 E5,
  for a chord of four. Listening does cut off a strike.
- **Should stopping be silent?** After "Stop the replay" in the first of five strokes, the other four
  still land. A chord also rings on when another tab mutes, though its own tab shows as muted.
- **Where should the focus go after "Get lost again"?** After a yes, nothing has it. "Try this day
  again" gives it to the stop's heading.

### Nothing wrong was found in

- The notes, strokes and loudness of all 19 plain things, and the notes of a bell with 40 chords.
- 400 quick chords and 300 quick strikes on a live AudioContext, which kept time, and whose memory
  leveled off. Play with no AudioContext, and Mute with storage full, blocked or spoiled.
- Double clicks on hops, "Stay for good" and the questions, at five sizes. Dragging the map from a
  signpost, and tapping each villager on a phone. Nobody hides another, or the middle of a signpost.
- Tabbing both ways at nine sizes, where the focus was never wholly hidden. The strike and road buttons
  could be reached on screens as small as 320 by 454 and 384 by 400.
- A tab that was frozen, or come back to by Back, after another had moved, begun a new day or spoiled
  the save. Two tabs that took turns 0.05 s apart lost no move.
- 16 odd or damaged saves, such as with a field twice or six strokes. Each was left as it was.
- A whole replay on a phone and a laptop. A strike after 5,000 others took about 0.1 s, though opening
  "Earlier strikes" then took 7 s.

I didn't listen to the sound, or try another browser, a real phone or a screen reader.
