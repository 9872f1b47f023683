# Reviews

Each review is as it was written. Of their bugs, 4, 7, 8 and 9 still stand, and the rest are fixed.
README.md has today's rules, which settle some of the gaps that were left for the owner.

## 2027-01-09, at 77f211c

**Tried,** in the page, mostly in Chromium: text that looks like tags, dashes and speakers' labels;
odd WebVTT and lists of cuts; the edges of Your timing; keys pressed under each dialog; limits out
of range; full storage; two tabs; 250 random steps; a paragraph in one subtitle at the widest
limits; an end mistyped by ten hours; and episodes of 1,200 and 3,000 subtitles, with their cuts.
No step that I timed took over two seconds, and nothing panicked.

Everything below is at 25 frames a second, with Broadcast and no cuts. Times are in seconds, and a
slash in a subtitle is a line break.

### Bugs, worst first

**1. Some text in angle brackets is lost from the delivered file, with no warning.**

- *Input:* these four subtitles, and then Deliver.

      01.000–03.000  What did she say?
      05.000–07.000  <I never loved him.>
      09.000–12.000  <He is lying.> / <I saw him there.>
      14.000–16.000  <U.S. Embassy, Moscow>

- *Right:* all four are delivered with their words, or the paste is refused. Angle brackets are one
  way to mark translated speech, and SPEC.md says that only the editor changes wording.
- *Seen:* the file has two subtitles, `What did she say?` and `<He is lying.>`. The page says "Ready
  to deliver", with no exceptions, and What changed says "Nothing has been changed."
- *Also:* `<I saw him there.> / <He is lying.>` is delivered as the one line
  `<I saw him there.><He is lying.></i>`. Typing `He said: / <I never loved her>` into Shorten the
  wording delivers just `He said:`.

**2. The first repair offered can part a speaker's label from his words, and put it on another
speaker's line.**

- *Input:* 01.000–07.000,
  `MARA: Where were you? / TOM (on phone): I was at my mother's house all evening long.`, and
  Apply repair 1.
- *Right:* Tom's label stays with his words, off Mara's line. SPEC.md says that splits keep every
  word with its speaker, and README.md that no line has two speakers.
- *Seen:* `MARA: Where were you? TOM (on phone):` and then, as a subtitle of its own,
  `I was at my mother's / house all evening long.` The offer has no caution.
- *Also:* `MAN ON THE RADIO:` does the same. **Fix the easy ones** puts two marked speakers on one
  line unseen, in each of these at 01.000–06.000:

  | Pasted | Delivered |
  |-|-|
  | `MARA: Where were you on Tuesday night, then? / TOM (on phone): At home.` | `MARA: Where were you on Tuesday / night, then? TOM (on phone): At home.` |
  | `Where on earth were you on Tuesday night? / [man] At home.` | `Where on earth were you / on Tuesday night? [man] At home.` |
  | `‐ Where on earth were you on Tuesday night? / ‐ At home.`, whose dashes are the hyphen U+2010 | `‐ Where on earth were you / on Tuesday night? ‐ At home.` |

**3. A split drops the minus sign from a sum of money.**

- *Input:* 01.000–09.000, `The balance of your account is now / -$500, I'm afraid.`, and Apply
  repair 1, "Split after “now”".
- *Right:* the second half is `-$500, I'm afraid.` Only the editor changes wording.
- *Seen:* `$500, I'm afraid.`, with no caution. Repair 2 keeps the sign, but adds a second speaker:
  `-The balance of your account is now / -$500,`.
- *Also:* after `- Ready? / - Yes.` at 01.000–04.000, take
  `-$500 is what the account showed this morning.` at 06.000–11.000. **Fix the easy ones** makes it
  `- $500 is what the account / showed this morning.`, which reads as a speaker's dash.

**4. A repair can make a flicker after a subtitle that outlasts the next, and it's never listed.**

- *Input:* these four. Waive #1's overlap, and press **Fix the easy ones**.

      01.000–08.000  {\an8}HARBOUR POLICE
      02.000–04.000  Hello.
      08.600–10.200  Where were you on Tuesday night?
      10.280–12.000  At home with my mother.

- *Right:* the screen is blank after #1 for 2 frames or at least 12. It was 15, and README.md says
  that no start that a repair moves is beside a gap that flickers.
- *Seen:* #3 starts at 08.280, so the screen is blank for 7 frames. The queue is empty, and the only
  exception is #1's overlap. That says "It runs 150 frames into the next subtitle", though #2 lasts
  for 50.

### For the owner to decide

Each of these was seen, and could hurt a user. README.md names most of them.

- **Two speakers with no marks can be put on one line unseen.** **Fix the easy ones** turns
  `Where on earth were you on Tuesday night? / At home.` into
  `Where on earth were you / on Tuesday night? At home.` It does so too where the reply has another
  color. Should new line breaks be easy, where the old one fell between two sentences?
- **A dash that opens a line is always taken for a speaker's if a space follows it.** Splitting
  `I wanted to tell you all about it / — but I couldn't find the words.` drops it.
- **Your timing refuses times that the ticket seems to want.** In the ticket's episode, with eight
  free seconds after it, an End of 13.12 is too late and one of 11.08 too early. And case 1 still
  says 13.4 cps, where the ticket has 13.3.
- **Once an end that was mistyped is trimmed, the subtitle isn't offered a split.** Take
  `I told you I was at my mother's house all evening long, and she will tell you so.` at
  10.000–75.000, with another at 16.000–18.000. Trim leaves it six seconds and a long line, and then
  there are no offers.
- **Any number in the list of cuts is a cut.** The numbered list `1 00:00:06:00`, `2 00:00:13:00`
  gains cuts at 1 and 2 seconds. `10,20` is one cut, at 10.2, and `00:00:11.12` is frame 3 and not
  12. Only the summary under the box shows it.
- **WebVTT's cue names are left out,** so a style such as `::cue(#sign)` is delivered but no longer
  applies. And where the blank line after a cue is missing, a last line that's a number (`1984`) is
  left out too, with no warning.
- **A partial repair can be far worse than the fault.** The only offer for one overlap took a
  subtitle from 22.4 to 72.9 cps. It did say so.
- **A merge can give an answer or a question away early, or hold it long.** `No.` at 01.000–01.300
  and `Then tell me where you were.` at 01.400–07.000 show together for six seconds.
- **A save in another tab throws away a rewording that's being typed,** without asking.

## 2027-01-09, second review, at aef3ffc

The code is the same as above, so those four bugs still stand. This review looked elsewhere.

**Tried,** in the built page in Chromium: rewordings that are then merged or delivered; a delivered
WebVTT file in Chromium's own parser; songs, style codes, title cards, signs and other scripts; a
file pasted twice; one episode after another; lining up hours at 23.976; held keys, double clicks
and Ctrl+Z in a time field; small windows; and Deliver with 2,000 exceptions.

I also tried the proved rules on 169 random episodes, at all seven frame rates, with varied limits,
cuts, overlaps and plainly marked speakers. After each of about 1,500 steps, a separate checker read
the delivered file. It found no lost word, mixed speakers, new overlap, harmed neighbor, moved
waiver, unlisted fault or time off a frame, and each offer's stated moves were the ones delivered.
Undo, Redo, a reload and pasting the delivered file back all gave the same file. Nothing panicked.

As above, everything is at 25 frames a second, with Broadcast and no cuts, unless it says otherwise.

### Bugs, worst first

**5. In WebVTT, viewers lose all that follows a `<` in a rewording, with no warning.**

- *Input:* a WebVTT file with `I can be there in under five minutes.` at 10.000–11.600. Shorten the
  wording to `Be there in <5 minutes.`, save it, and download the file.
- *Right:* a viewer sees what she typed, which WebVTT writes as `&lt;5`, or else the wording is
  refused, as one with `-->` is. The page showed and counted those words.
- *Seen:* the dialog says "Within the limits", and the file has a bare `<5 minutes.` Loaded as a
  video's track in Chromium, the subtitle's text is just `Be there in `. Unlike in bug 1, the words
  are still on the page, so nothing there shows the loss.

**6. A speaker's label that she types is ignored, and a merge puts it on another speaker's line.**

- *Input:* these two. Shorten #2 to `Tom: Out.`, and Apply repair 2, "Merge with #1".

      01.000–03.000  And you were,
      03.080–03.700  out all the evening with her.

- *Right:* `And you were, / Tom: Out.`, which is what's offered if #2 is pasted with those words.
  README.md says that a merge gives such an opening a line of its own, and isn't a guess.
- *Seen:* the one line `And you were, Tom: Out.` The offer says "The file doesn't say who speaks, so
  one speaker is a guess", and can be switched. `[Tom] Out.` and `>> Out.` are offered the same way.
  `TOM: Out.` is right.

**7. A style runs on past the code that ends it, in a subtitle that nobody touched.**

- *Input:* 01.000–05.000, `{\i1}Titanic{\r} sank / in the night.`, and then Deliver.
- *Right:* only `Titanic` is in italics, since `{\r}` ends every style. README.md says that a code
  for a style becomes a tag, and that the file keeps its tags.
- *Seen:* `<i>Titanic{\r} sank</i> / <i>in the night.</i>`, while What changed says "Nothing has
  been changed." `{\i}` in place of `{\r}` does the same.
- *Also:* `{\b700}Never{\b0} say that.` is delivered as `{\b700}Never say that.`, with nothing left
  to end the bold.

**8. One title card changes the speakers' dashes in later repairs, unseen.**

- *Input:* these four, and **Fix the easy ones**.

      01.000–04.000  — London, 1984 —
      05.000–07.000  - Ready? / - Yes.
      08.000–13.000  - Where were you on Tuesday? / - At home, / asleep.
      15.000–17.000  - Sure? / - Yes.

- *Right:* #3 keeps the `- ` that it had, and that every exchange in the file has. README.md lets a
  repair restyle a dash, but no owner would want one to break the house style.
- *Seen:* `— Where were you on Tuesday? / — At home, asleep.`, between two exchanges that still have
  hyphens. An interrupted `—I was saying.` as the first subtitle does the same, with no space.

**9. A song's opening note is parted from its words.**

- *Input:* 01.000–06.000, `♪ Somewhere beyond the harbour lights ♪`, and **Fix the easy ones**.
- *Right:* `♪ Somewhere beyond / the harbour lights ♪`. That's the break that it gets if the song is
  marked with `#`.
- *Seen:* `♪ / Somewhere beyond the harbour lights ♪`, applied unseen.
- *Also:* for `♪ Remember everything I promised you then ♪` at 01.000–08.400, the first split that's
  offered makes a subtitle of `♪` alone. For
  `♪ I walked the long and lonely road ♪ / ♪ That leads me back to you ♪` at 01.000–09.000, repair 2
  ends one half with `road ♪ ♪`, and opens the other with no note.

### For the owner to decide

Each of these was seen, and could hurt a user.

- **A new episode starts with the last one's cuts.** After **New episode**, opening `Ep 2.srt`
  replaces the subtitles and the title, but the old cuts stay in their box, with a summary and no
  warning. Episode 2 is then checked against them.
- **A subtitle that has left the queue can't be opened again.** A typo in a rewording that cleared
  its faults can only be reached by undoing every later step, and after a reload not at all.
- **At 23.976, Line up the hours can leave every cut 3.6 seconds out for each hour that it adds.**
  A subtitle at 00:00:05,839–00:00:08,000 hangs over the cut at `00:00:06:00`. With the subtitles an
  hour later by the clock, the button clears the warning, and the hang is never listed. Which kind
  of hour does such a file start from?
- **Changing one limit and then the frame rate leaves the rest at their figures for 25.** The form
  asks in that order. With Reading speed 15 and then 50 frames a second, Shortest stays at 20 frames,
  so `No.` passes at 0.44 seconds. README.md names this, but the page gives no warning.
- **Dialogue under a sign can't be given more time.** Take `{\an8}HARBOUR POLICE` at 01.000–06.000,
  and `Where were you on Tuesday night?` at 02.000–03.600. The only offer for the sign takes four of
  its five seconds. If it's waived, the fast line has no offers, and Your timing refuses an End of 4.
- **`<br>` and `\N` count as text, and not as line breaks.** **Fix the easy ones** turns
  `Where were you on Tuesday?<br>At home with my mother.` into
  `Where were you on Tuesday?<br>At home / with my mother.`, which is three lines wherever `<br>`
  breaks one.
- **New line breaks are applied unseen in any script.** A Hebrew line between the direction marks
  U+202B and U+202C becomes two lines with one mark each. Three lines of Japanese are joined with
  spaces that weren't there.
- **Some WebVTT is misread.** A cue whose first line is one space is refused as "This text has no
  times above it." Cues that are pasted without the `WEBVTT` line are delivered as SubRip, with
  their `<v Mara>` and `line:0` still in them.
- **In a small window, the list of faults can cover the offers,** since it stays put as they scroll.
  At 1024 by 768, a subtitle with six faults leaves them 145 pixels, and one with eight leaves 38,
  which shows an offer's Apply button but not its timeline.
