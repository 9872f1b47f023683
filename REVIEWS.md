# Reviews

## 2027-01-09, at 77f211c

**Tried,** in the page, mostly in Chromium: text that looks like tags, dashes and speakers' labels;
odd WebVTT and lists of cuts; the edges of Your timing; keys pressed under each dialog; limits out
of range; full storage; two tabs; 250 random steps; a paragraph in one subtitle at the widest
limits; an end mistyped by ten hours; and episodes of 1,200 and 3,000 subtitles, with their cuts.
No step that I timed took over two seconds, and nothing panicked.

Everything below is at 25 frames a second, with Broadcast and no cuts. Times are in seconds, and a
slash in a subtitle is a line break.

### Bugs, worst first

**1. Some text in angle brackets is lost from the delivered file, with no warning.**

- *Input:* these four subtitles, and then Deliver.

      01.000–03.000  What did she say?
      05.000–07.000  <I never loved him.>
      09.000–12.000  <He is lying.> / <I saw him there.>
      14.000–16.000  <U.S. Embassy, Moscow>

- *Right:* all four are delivered with their words, or the paste is refused. Angle brackets are one
  way to mark translated speech, and SPEC.md says that only the editor changes wording.
- *Seen:* the file has two subtitles, `What did she say?` and `<He is lying.>`. The page says "Ready
  to deliver", with no exceptions, and What changed says "Nothing has been changed."
- *Also:* `<I saw him there.> / <He is lying.>` is delivered as the one line
  `<I saw him there.><He is lying.></i>`. Typing `He said: / <I never loved her>` into Shorten the
  wording delivers just `He said:`.

**2. The first repair offered can part a speaker's label from his words, and put it on another
speaker's line.**

- *Input:* 01.000–07.000,
  `MARA: Where were you? / TOM (on phone): I was at my mother's house all evening long.`, and
  Apply repair 1.
- *Right:* Tom's label stays with his words, off Mara's line. SPEC.md says that splits keep every
  word with its speaker, and README.md that no line has two speakers.
- *Seen:* `MARA: Where were you? TOM (on phone):` and then, as a subtitle of its own,
  `I was at my mother's / house all evening long.` The offer has no caution.
- *Also:* `MAN ON THE RADIO:` does the same. **Fix the easy ones** puts two marked speakers on one
  line unseen, in each of these at 01.000–06.000:

  | Pasted | Delivered |
  |-|-|
  | `MARA: Where were you on Tuesday night, then? / TOM (on phone): At home.` | `MARA: Where were you on Tuesday / night, then? TOM (on phone): At home.` |
  | `Where on earth were you on Tuesday night? / [man] At home.` | `Where on earth were you / on Tuesday night? [man] At home.` |
  | `‐ Where on earth were you on Tuesday night? / ‐ At home.`, whose dashes are the hyphen U+2010 | `‐ Where on earth were you / on Tuesday night? ‐ At home.` |

**3. A split drops the minus sign from a sum of money.**

- *Input:* 01.000–09.000, `The balance of your account is now / -$500, I'm afraid.`, and Apply
  repair 1, "Split after “now”".
- *Right:* the second half is `-$500, I'm afraid.` Only the editor changes wording.
- *Seen:* `$500, I'm afraid.`, with no caution. Repair 2 keeps the sign, but adds a second speaker:
  `-The balance of your account is now / -$500,`.
- *Also:* after `- Ready? / - Yes.` at 01.000–04.000, take
  `-$500 is what the account showed this morning.` at 06.000–11.000. **Fix the easy ones** makes it
  `- $500 is what the account / showed this morning.`, which reads as a speaker's dash.

**4. A repair can make a flicker after a subtitle that outlasts the next, and it's never listed.**

- *Input:* these four. Waive #1's overlap, and press **Fix the easy ones**.

      01.000–08.000  {\an8}HARBOUR POLICE
      02.000–04.000  Hello.
      08.600–10.200  Where were you on Tuesday night?
      10.280–12.000  At home with my mother.

- *Right:* the screen is blank after #1 for 2 frames or at least 12. It was 15, and README.md says
  that no start that a repair moves is beside a gap that flickers.
- *Seen:* #3 starts at 08.280, so the screen is blank for 7 frames. The queue is empty, and the only
  exception is #1's overlap. That says "It runs 150 frames into the next subtitle", though #2 lasts
  for 50.

### For the owner to decide

Each of these was seen, and could hurt a user. README.md names most of them.

- **Two speakers with no marks can be put on one line unseen.** **Fix the easy ones** turns
  `Where on earth were you on Tuesday night? / At home.` into
  `Where on earth were you / on Tuesday night? At home.` It does so too where the reply has another
  color. Should new line breaks be easy, where the old one fell between two sentences?
- **A dash that opens a line is always taken for a speaker's if a space follows it.** Splitting
  `I wanted to tell you all about it / — but I couldn't find the words.` drops it.
- **Your timing refuses times that the ticket seems to want.** In the ticket's episode, with eight
  free seconds after it, an End of 13.12 is too late and one of 11.08 too early. And case 1 still
  says 13.4 cps, where the ticket has 13.3.
- **Once an end that was mistyped is trimmed, the subtitle isn't offered a split.** Take
  `I told you I was at my mother's house all evening long, and she will tell you so.` at
  10.000–75.000, with another at 16.000–18.000. Trim leaves it six seconds and a long line, and then
  there are no offers.
- **Any number in the list of cuts is a cut.** The numbered list `1 00:00:06:00`, `2 00:00:13:00`
  gains cuts at 1 and 2 seconds. `10,20` is one cut, at 10.2, and `00:00:11.12` is frame 3 and not
  12. Only the summary under the box shows it.
- **WebVTT's cue names are left out,** so a style such as `::cue(#sign)` is delivered but no longer
  applies. And where the blank line after a cue is missing, a last line that's a number (`1984`) is
  left out too, with no warning.
- **A partial repair can be far worse than the fault.** The only offer for one overlap took a
  subtitle from 22.4 to 72.9 cps. It did say so.
- **A merge can give an answer or a question away early, or hold it long.** `No.` at 01.000–01.300
  and `Then tell me where you were.` at 01.400–07.000 show together for six seconds.
- **A save in another tab throws away a rewording that's being typed,** without asking.
