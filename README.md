# Subtitles Too Fast to Read

This web page helps an editor check a drama's subtitles before delivery. It queues each subtitle
that breaks the broadcaster's limits, and offers repairs that borrow time from its neighbors and
respect the picture cuts. She ends up with corrected subtitles and a list of exceptions. The page
has no server, and saves her work in the browser.

## Using it

Run `stet run --watch` in this folder, and open http://127.0.0.1:8080. The page is written in Stet,
whose pages are experimental, and it has only been tried in Chromium.

1. Paste or drop SubRip or WebVTT subtitles and the times of the cuts. Choose the frame rate and
   then the limits, and press **Find the faults**. To look around first, press **Try a sample
   episode**.
2. Work down the queue. Each subtitle is on a timeline, with its repairs beneath it and their
   effects on nearby lines, and **Play** runs any of them at real speed. You can **Apply** one,
   **Shorten the wording**, **Set the times** or **Waive** the faults with a reason. **Fix the easy
   ones** applies every repair that needs no decision. You can undo any of these, and `?` lists the
   keys.
3. Open **Deliver** for the corrected file, the exceptions and a comparison with the original.

### An example

Leave the limits and the frame rate as they are. Paste this into **Subtitles**:

```
1
00:00:01,000 --> 00:00:02,600
Where were you on Tuesday night?

2
00:00:02,680 --> 00:00:05,000
At my sister's.

3
00:00:06,200 --> 00:00:08,000
All evening?

4
00:00:10,000 --> 00:00:19,000
HARBOUR OFFICE
```

Paste this into **Picture cuts**:

```
00:00:01:00
00:00:06:00
```

1. Press **Find the faults**. The queue says that #1 is too fast, #3 starts just after a cut and #4
   stays too long.
2. Press **Apply** beside "Extend, borrowing from #2".
3. Press **Fix the easy ones**, which moves the start of #3 onto its cut.
4. For #4, press **Waive**, **Held to the picture** and **Add to exceptions**.
5. Press **Go to delivery** and **Download .srt**.

You get `Untitled episode corrected.srt`, which is below. **Download exceptions** gives a second
file, which lists #4 with your reason.

```
1
00:00:01,000 --> 00:00:02,920
Where were you on Tuesday night?

2
00:00:03,000 --> 00:00:05,000
At my sister's.

3
00:00:06,000 --> 00:00:08,000
All evening?

4
00:00:10,000 --> 00:00:19,000
HARBOUR OFFICE
```

## What is proved, and what is only tested

The search for repairs isn't proved. Instead, each repair has to pass a check before it's offered,
and again before it's applied. It's proved that one which fails is refused, and that these rules
hold for any episode, after any step that finishes:

- **No repair makes an overlap.** Two subtitles share a frame only if they shared it before.
- **No repair harms a neighbor.** Every other subtitle keeps its lines, gains no fault and has none
  made worse. It only gives up frames that it doesn't need for reading, and none from a side of a
  cut that would then have too few.
- **The repaired subtitle gains no new kind of fault,** and a merged one has none at all.
- **Only the editor changes wording.** Repairs, waivers and new limits keep every word in order,
  with its speaker and its tags, though a speaker's dash isn't a word. A rewording changes just the
  one subtitle.
- **All times are whole frames.** Milliseconds go to their nearest frame, and a frame's milliseconds
  lead back to the same frame.
- **The list of faults is exact.** The queue and the exceptions are made from one list, which has a
  fault just where a subtitle breaks that limit, and has no subtitle twice.

The rules that are marked **Proved** further down hold too. The compiler also checks that only the
editor's two dialogs can reword or waive, and that the page uses no network.

Everything else is only tested, and these parts matter most:

- **Reading and writing files is only tested,** so the proofs are about the episode as the page has
  read it. Reading includes timecodes, tags, codes, minus signs, counting characters, and finding
  speakers, the ends of sentences and places on the screen. If the page takes words for a tag or
  misses a label, no proof protects them. Tests play generated files as a viewer would after
  repairs, and check the words, numbers, styles, speakers, times and faults.
- **Finding repairs is only tested,** as are their order, their line breaks and that they help. A
  page that offered none would keep every proved rule. On generated episodes, the search matches a
  slow one at repairs from free time and at easy repairs of near misses, and passes over no easy
  repair. The check refuses nothing that it proposes, unless that would put subtitles out of order.
  It can still miss a repair that needs the neighbors.
- **What the page shows is only tested.** That covers its words, figures, cautions, timelines,
  downloads, Undo, keys and saving, and sorting the list into open and waived. Tests also try two
  tabs at once, a phone's width and an episode of 1,200 subtitles.

## Known limits

Each of these could spoil a delivery, most of them without a warning.

- A gap is only measured to the next subtitle in the file. So where a sign outlasts the dialogue
  under it, a flicker after the sign isn't listed, and a repair can make one.
- Dialogue that overlaps a sign can't be given more time while the sign is showing.
- A style runs on past `{\r}` or `{\i}`, and `{\b700}` loses the `{\b0}` that ends it, even in a
  subtitle that nobody touched.
- Repairs copy the file's first dash, so an opening card such as `— London, 1984 —` restyles the
  speakers' dashes in later repairs.
- A dash and a space that open a line are taken for a speaker's mark, so a split can drop one that
  was punctuation.
- A speaker with an unknown mark, or none, can be joined to another's words with no caution, if the
  change comes in the middle of a line or after a line that doesn't end a sentence.
- A new line break or a split can part a song's opening `♪` from its words.
- `<br>` and `\N` count as text, so a subtitle that has one may show more lines than the limit.
- Line breaks are tuned for English, but are easy in any script. They can part a pair of direction
  marks in Hebrew, or put spaces into Japanese.
- A WebVTT style that goes by a cue's name stops applying. Cues that are pasted without their
  `WEBVTT` line are delivered as SubRip, with WebVTT's tags and settings still in them.
- Any number among the cuts is a cut, so a numbered list gains false ones. `10,20` is one cut at
  10.2 seconds, and the `.12` in `00:00:11.12` is a fraction of a second and not frame 12.
- At 23.976, **Line up the hours** can leave every cut 3.6 seconds out for each hour that it adds.
- If you change a limit and then the frame rate, the other limits stay at the old rate's figures.
- A subtitle with no fault can't be opened. So a typo in a rewording that cleared its faults can
  only be reached by Undo, and not after a reload.

## The rules

### Limits and faults

- A subtitle can be too fast, too brief or too long on screen, have a long line or too many lines,
  hang over a cut, have a near miss, or leave too small a gap. An overlap, a small gap or a flicker
  counts against the earlier subtitle, and an overlap is listed once however many it overlaps.
- Reading speed counts each character that a viewer sees, with spaces and dashes, but not tags,
  codes or line breaks. It's rounded up, so one that breaks the limit never looks equal to it.
- A subtitle hangs over a cut that it crosses unless it shows for **Across a cut**, usually 12
  frames, on each side. A hang's size, which is only tested, is the frames that it lacks on each
  side of all its cuts. So 1 frame before a cut is worse than 11.
- There are three near misses, and none is worse at one distance than at another. A subtitle
  *starts just after a cut* if that's by fewer frames than **Near a cut**, and it isn't on any cut.
  It *ends just before a cut* in the same way, but an end up to **Gap** before a cut counts as on
  it. It *flickers* if the gap to the next is more than **Gap** but less than **Shortest pause**.
  Each of the two limits is 0 to 50 frames, and 0 turns it off.
- The three presets are typical figures, and not any broadcaster's own. Limits that match a preset
  follow it when the frame rate changes. Others stay as they were typed, and a saved episode keeps
  its own. To change an episode's rate, start it again.
- **Proved:** A preset's six figures in frames stand for the same times at every rate as at 25, to
  within half a frame.

### Repairs

- A repair can extend, shift, trim, split or merge a subtitle, break its lines afresh, or delay the
  next one or bring it forward. It borrows from up to three subtitles on each side.
- At most five are offered. Moving onto a cut and closing a gap come first, and keeping the earlier
  subtitle up comes ahead of bringing the later one forward. Backing away comes after those, even
  if it moves fewer frames, and so does merging a subtitle that has a near miss. Otherwise the
  gentlest is first. An end is only taken off a cut to open a gap if no other retiming will do.
- If no repair clears every fault, those that clear some are offered. A fault that's left can get
  worse, as when trimming an overlap makes a fast subtitle faster.
- **Proved:** An offer names just the faults that it leaves.
- **Proved:** No repair makes a subtitle cross a cut that it didn't, or hang over one that it
  didn't. A merge may cross a cut that either part did.
- **Proved:** Every start or end that a repair moves or makes lands clear, even in a neighbor or a
  partial repair. It isn't just after or just before a cut, or beside a gap that flickers. The
  first of the known limits is an exception.
- To land clear, an extension may go further than reading needs, or draw a neighbor's nearer start
  or end along. That's shown and worded as a loan.
- **Proved:** A subtitle stays with its speech, which is taken to be the times that it came with.
  However many repairs there are, none takes its start further from that than **Repairs may move**
  allows, or than it already was. None extends it more than a second and a half past the speech.
- **Proved:** No neighbor is cut short, that is, trimmed to end more than **Repairs may move**
  before its speech does. The repaired subtitle may be, but only if it stayed too long or crowded
  the next, and by no more than that fault plus **Across a cut**.
- An offer that cuts a subtitle short has a caution.
- Lines break only at spaces. A word that's hyphenated at a line's end stays there, and a hyphenated
  word or a speaker's mark stays with what follows it.

### Splits and merges

- **Proved:** A subtitle keeps its place on the screen, in both halves of a split, and only
  subtitles in the same place are merged.
- **Proved:** A split leaves just a gap between its halves. Where it divides the speech is an
  estimate, which is only tested.
- **Proved:** No merge spans a pause of over a second, on the screen or in the speech. It counts as
  one speech, from its first part's start to the later end.
- A merge shows all its words for all that time, so it can give an answer away early, or hold a
  short "No." for six seconds. Only the longest time on screen limits that.

### Fix the easy ones

- **Proved:** An easy repair clears every fault of its subtitle. It splits, merges and cuts short
  nothing, runs no line on after a sentence, and moves no other subtitle. But for a near miss, it
  may move the end of the subtitle just before and the start of the one just after.
- **Proved:** A whole press keeps the proved rules of a repair, and makes no fault worse. A second
  press has nothing to do.
- It backs away from a near miss if moving onto the cut or closing the gap isn't easy.

### Your timing

- **Set the times** (`t`) opens Start and End for any subtitle in the queue. A time is typed as a
  cut is, and goes to the nearest frame. The up and down arrows move it by a frame, but not before
  zero.
- Once either time differs, **Your timing** is offered above the five, with no number, and Enter in
  a field applies it. Cancel or Escape forgets what she typed. So does going to another subtitle or
  to Deliver, and any change to the episode.
- **Proved:** It gives the subtitle exactly the times that are read from the two fields. Its words,
  lines and place, and every other subtitle, stay as they were. It's offered just when it passes the
  check, so it keeps the proved rules of a repair, and a refusal always has a reason.
- It may leave faults, and says which. If it's refused, one sentence says why.

### Speakers

- The page tells who's speaking by voice tags, and by a mark at the start of a line or after a
  sentence, whether it's pasted or typed. A mark is a dash, `>>` or a label such as `MARA:`, `Mara:`
  or `[Mara]`. `Listen:` and `[sighs]` can't be told from labels, so they count too.
- A label in capitals has up to six words, and those in round brackets just before its colon may be
  in small letters, as in `TOM (on phone):`. One in square brackets has up to six in any letters,
  and needs words after it on its line. Any other has up to three, and each opens with a capital.
- In a label of over three words, a full stop has to follow initials or a common title or rank, so
  `I WAS AT HOME. TOM:` isn't one label. Under a voice tag, the only label that brings in another
  speaker is one in capitals.
- A dash is `-`, `–`, `—` or the hyphen U+2010. One that opens a line is usually a mark, which a
  repair that makes new lines may add, drop or restyle. None is added within one speaker's words.
- A dash is a minus if at most a currency sign and a decimal point part it from a digit, as in `-5`,
  `-$500` and `-.5`. No repair drops a minus, restyles it or parts it from its number.
- **Proved:** No line that a repair makes has two speakers, and a change of speaker between its
  lines has a mark.
- The page can't know every mark. So if a line ends a sentence, a repair that runs the next line on
  after it cautions that these may be two speakers, even under one voice tag. The end of a sound, a
  song's line or an interruption counts as a sentence's, and `Mr.` doesn't. In a merge, this goes
  for the lines within each part, but not for the join.

### Who speaks after a merge's join

- If the later subtitle opens with a voice tag or a mark, the merge follows it, and she has no
  choice. A mark gets a line of its own, with a caution unless both speakers are named. A dash from
  an earlier merge counts as a mark here if it brings in a new speaker, but `[SIGHS]`, `(Sighs)` and
  `-5` don't.
- Any other merge is a guess, and its offer says so. The guess is one speaker if the first subtitle
  ends in a comma, or is unfinished and the second goes on in small letters. Otherwise it's two.
- She can switch a guess with **One speaker** and **Two speakers**, or with `b` for the merge with
  the subtitle before and `n` for the one with the next. A merge is only offered where the guess
  fits, and the other reading has to fit too. Once it's applied, her choice is saved with the words.
- Her choice is just about the join. A sentence that runs on from the later subtitle goes with it,
  and other changes of speaker stay, so a reading that would hide one doesn't fit.
- **Proved:** Either reading keeps the proved rules of a repair. Switching changes no word, time,
  waiver or fault, but only the speaker of words after the join that have no mark of their own.

### Waivers

- **Proved:** A subtitle is listed as waived, with her reason, just while its faults are no worse
  than those that she accepted. Each end's hang over a cut is judged by itself, so a waiver for the
  start doesn't cover the end. No repair makes a waiver, and a rewording drops one.
- **Proved:** Whatever the reason, no repair moves, splits or merges a subtitle that's listed as
  waived. If its waiver has lapsed and a repair moves it, the waiver is gone for good.
- The timelines mark a waived subtitle. Once it's back in the queue, or has no fault left, it lends
  time like any other. But **Fix the easy ones** doesn't move one whose waived gap has been cured
  from the other side, since that could happen within one press.

### Pasting

- Text that belongs to no subtitle is refused, with its line number. So is any text beside the
  times, apart from settings such as `line:0`.
- Where the blank line between two subtitles is missing, a number just above the times has to be one
  more than the last subtitle's number. Otherwise the paste is refused, with that line's number,
  until she adds the blank line.
- Cuts can be timecodes, clock times or plain seconds, and a timecode with a semicolon is only read
  at 29.97 drop-frame. If they count from another hour than the subtitles, the page offers to line
  them up, and leaves out any that would then come before zero.
- The first screen keeps the last episode's cuts, since the next may be a new draft of it. While the
  subtitles differ from that episode's and she hasn't touched the cuts, it warns "These cuts are
  from the last episode." and offers **Clear the cuts**. She can still go on with them.

### Tags and codes

- Angle brackets hold words unless all that's in them is written as a tag is. So
  `<I never loved him.>`, `<U.S.>` and `<Ruby>` are counted and delivered. To show `<B>` itself,
  write `&lt;B>`.
- The tags are `i`, `b`, `u`, `s`, `font` and `span`, in capitals or not, with nothing but settings
  such as `color="red"`. WebVTT's own are in small letters: `<v Mara>`, `<lang fr>`, `<c>`,
  `<ruby>`, `<rt>`, classes as in `<c.yellow>`, and a word's timing as in `<01:02.500>`.
- A position code such as `{\an8}` moves to the front of its subtitle, and is refused in a
  rewording. A code for a style, such as `{\i1}`, becomes a tag.
- Any other code among the words, such as `{\fs20}`, is delivered where it stood, or with the next
  word if it had a line to itself. Its subtitle can still be retimed or have its lines broken
  afresh.
- **Proved:** A subtitle with such a code is never split or merged, as the page can't tell what the
  code does.

### Delivery

- The corrected file is in the format that came in, in order of time, with its tags and positions.
  It leaves out spare spaces, subtitles with no words, and WebVTT's cue names, word timings and any
  notes after the first subtitle. Every other word and number that she pastes or types reaches the
  viewer, or is refused with a reason.
- In WebVTT, each `<` that the page shows as text is delivered as `&lt;`, whether it was pasted or
  typed, and counts as one character. SubRip keeps the bare sign.
- A subtitle that's still in the queue is listed as an exception, marked "Not reviewed". The list's
  heading gives **Near a cut** and **Shortest pause**, unless they're off.

### Saving

- Undo goes back 100 steps, and starts afresh after a reload or a change in another tab.
- The browser asks before a reload loses typing, or work that it had no room to save. But when
  another tab saves, an open dialog closes without asking, even if it has typing in it.
- An episode that an earlier version saved isn't read afresh. It keeps that version's reading of
  speakers, angle brackets, minus signs, codes and hyphens until it's pasted again, though a code
  that was left within a word counts as no characters. If it was saved without **Near a cut** and
  **Shortest pause**, both are off. Its waivers for a hang go by the frames lacking in all and not
  at each end, and one that counted cuts and not frames returns to the queue once.

## For programmers

    stet prove --thorough             # proves the claims
    stet test --thorough --scripts    # runs the tests, some of them in Chromium
    stet release                      # writes the site to site/dist

| In site/src | What it has |
|-|-|
| time | Frames, timecodes and lists of cuts |
| text | Subtitles, files, tags, codes, dashes, sentences, speakers, marks and line breaks |
| rules | Limits, faults, the checks on a repair, their proofs, and the episode under review |
| search | Proposals to borrow time, retime, split and merge, and their ranking |
| explain | What the timelines show, and the words for faults, repairs, refusals and exceptions |
| page | The state and the views |

No proof trusts what the search proposes, since the check is run on each offer as it leaves search/.
The proofs rest on the reading of the text, and on these files in rules/:

- faults.stet says what each fault is.
- repair.stet has the check on every repair. promises.stet proves what follows from it, and
  typed.stet does so for Your timing.
- easy.stet says which repairs are easy, and easy_promises.stet proves what follows from that.
- job.stet is the only file that can change an episode, and it runs those checks first.

The tests share their steps in page/steps.tests and their fixtures in rules/fixtures.tests. Each
model of a viewer stays in its own test file, and calls none of the page's code.

The page uses Stet's look, icons, dialogs, tabs, toasts, tooltips, shortcuts, uploads, undo,
data_table, diff_view and code_view. It leaves out three parts that might have fitted. The timelines
aren't in extra/zoomable, since they have to stay lined up with each other. The queue isn't in
extra/panes, since it needs no more width and goes above the timelines on a phone. The paste boxes
aren't code_view's `CodeField`, since subtitles are pasted there and have no syntax to color.
