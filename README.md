# Subtitles Too Fast to Read

A web page for checking a drama's subtitles the night before delivery. It queues every subtitle that
breaks the broadcaster's limits, and offers repairs that borrow time from the neighbors and respect
the picture cuts. It has no server, and the work is saved in the browser.

It's written in Stet. Stet's pages are experimental, and this one has only been tried in Chromium.

    stet run --watch                  # serves it at http://127.0.0.1:8080
    stet prove --thorough             # proves the claims
    stet test --thorough --scripts    # runs the tests, some of them in Chromium
    stet release                      # writes the site to site/dist

## Using it

1. Paste or drop SubRip or WebVTT subtitles and the times of the cuts, and set the limits and the
   frame rate. Or press **Try a sample episode**.
2. Each offender is shown on a timeline, with its repairs lined up beneath it and their effects on
   nearby lines. **Play** runs any of them at real speed. **Apply** one, **Shorten the wording**,
   **Set the times** or **Waive** it with a reason. **Fix the easy ones** applies every easy repair
   (see below). A merge that has to guess who speaks can be switched between **One speaker** and
   **Two speakers**. All of these can be undone, and `?` lists the keys.
3. **Deliver** has the corrected file, the list of exceptions and a comparison with the original.

## Settled rules

- **Respecting a cut.** A subtitle that crosses one has to show for 12 frames on each side (a
  setting), and no repair adds a crossing.
- **Near misses** are three faults, and none is worse at one distance than at another. A subtitle
  *starts just after a cut* if that's by fewer frames than **Near a cut**, and it isn't on any cut.
  It *ends just before a cut* in the same way, but an end up to Gap before a cut counts as on it. It
  *flickers* if the gap to the next is more than Gap, but less than **Shortest pause**. Each limit
  is 0 to 50 frames, and 0 turns it off. An episode that was saved without them opens with both off.
- **Every start or end that a repair moves or makes lands clear:** not just after or just before a
  cut, and not beside a gap that flickers. That goes for partial repairs and for neighbors too, so
  an extension may go further than reading needs. No repair gives a neighbor a near miss, even one
  that it doesn't move. To keep a flicker from opening, a repair may draw a neighbor's nearer start
  or end along, which is shown and worded as a loan.
- **The order of offers.** Moving onto the cut and closing the gap come first, and keeping the
  earlier subtitle up comes ahead of bringing the later one forward. Backing away comes after
  those, even where it moves fewer frames, and so does merging a subtitle that has a near miss. An
  end that's on a cut is only taken off it to open a gap if no other retiming will do.
- **An easy repair** is a full one that splits, merges and cuts short nothing, runs no line on after
  a sentence, and moves no other subtitle. For a subtitle with a near miss, it may also move the end
  of the one just before and the start of the one just after. One press leaves none for a second
  press. It backs away if moving onto the cut or closing the gap isn't easy.
- **Set the times** (`t`) opens Start and End for any subtitle in the queue. A time is typed as a
  cut is, and goes to the nearest frame. The up and down arrows move it by a frame, but not before
  zero. Once either differs, her times are offered above the other repairs as **Your timing**, and
  Enter in a field applies it. Cancel or Escape forgets what she typed. So does going to another
  subtitle or to Deliver, and any change to the episode.
- **Your timing is exactly what she typed, or nothing.** It keeps the subtitle's words, lines and
  place, and moves no neighbor. It may leave faults, and says which. It's a repair, so it has to
  keep every rule that the others do, and one sentence says why if it doesn't. It can't add an
  overlap, a crossing of a cut or a new kind of fault, move an edge onto a near miss, or take the
  subtitle from its speech. So she can hold a line for a second and a half after its speech, and
  start or end it as far from its speech as **Repairs may move** allows. One that stays too long or
  crowds the next can also go as early as curing that takes.
- **Angle brackets hold words, unless all that's in them is written as a tag is.** So
  `<I never loved him.>`, `<U.S.>` and `<Ruby>` are counted and delivered. The tags are `i`, `b`,
  `u`, `s`, `font` and `span`, in capitals or not, with nothing but settings such as `color="red"`,
  and WebVTT's own in small letters: `<v Mara>`, `<lang fr>`, `<c>`, `<ruby>`, `<rt>`, classes as in
  `<c.yellow>`, and a word's timing as in `<01:02.500>`. To show `<B>` itself, write `&lt;B>`.
- **Who's speaking.** Voice tags say so, and so does a dash, a name (`MARA:`, `Mara:` or `[Mara]`)
  or `>>` at the start of a line or after a sentence, whether it's pasted or typed. Unless the later
  subtitle opens with such a mark, a merge is a guess, and its offer says so. The guess is one
  speaker if the first ends in a comma, or is unfinished and the second goes on in small letters,
  and otherwise two.
- **How a mark is written.** A dash is `-`, `–`, `—` or the hyphen U+2010. A label in capitals has
  up to six words, and those in round brackets just before its colon may be in small letters, as in
  `TOM (on phone):`. A name in square brackets has up to six in any letters, as in `[man]`, and
  needs words after it on its line. Any other name has up to three, and each opens with a capital.
  In a label of over three, a full stop has to follow initials or a common title or rank, so that
  `I WAS AT HOME. TOM:` isn't one label. Under a voice tag, the only name that brings in another
  speaker is a label in capitals.
- **A minus is part of its number.** That's a dash with at most a currency sign and a decimal point
  between it and a digit, as in `-5`, `-$500` and `-.5`. No repair drops it, restyles it or parts it
  from the number.
- **The page can't know every mark,** so one rule covers the rest. If a line of a subtitle ends a
  sentence, a repair that runs the next line on after it is never easy, and its offer cautions that
  these may be two speakers. That's so even under one voice tag. The end of a sound, a song's line
  or an interruption counts as a sentence's, and `Mr.` doesn't. The join of a merge just has the
  cautions below, though this rule still goes for the lines within its two parts. **A speaker with
  an unknown mark or none gets no such protection** after a line that doesn't end a sentence, or in
  the middle of a line.
- **Which openings are a speaker's mark.** `Listen:` and `[sighs]` can't be told from `Tom:` and
  `[tom]`, and a dash from an earlier merge can't be told from the file's own if it brings in a new
  speaker. So a merge gives them a line of their own and a caution, but no choice. `[SIGHS]`,
  `(Sighs)` and `-5` don't count as marks, so their merges are guesses.
- **The editor can switch a guess,** with the offer's buttons, or with `b` for the merge with the
  subtitle before and `n` for the one with the next. A merge is only offered where the guess fits,
  and the other reading can only be chosen if it fits too. Her choice is just about the join. A
  sentence that runs on from the later subtitle goes with it, and other changes of speaker stay, so
  a reading that would hide one doesn't fit. Once it's applied, her choice is saved with the words.
- **A waiver means "leave this as it is",** whatever the reason. While a subtitle is listed as
  waived, no repair moves or merges it, and the timelines mark it. Once it's back in the queue, or
  has no fault left, it lends time like any other. If it does, its old waiver is gone for good.
  But one whose waived gap has been cured from the other side isn't moved by **Fix the easy ones**,
  since that could happen within one press.
- **The three presets** are typical figures, and not any broadcaster's own. Their six figures in
  frames are those for 25, and at another rate each is the nearest to the same length of time.
  Limits that match a preset follow it when the rate changes. Others stay as they were typed, and a
  saved episode keeps its own.
- **Reading speed** counts each character that a viewer sees, with spaces and dashes, but not tags,
  codes or line breaks. It's rounded up, so that one which breaks the limit never looks equal to it.
- **A merge holds all its words** from the first part's start to the later end, so a short "No." can
  stay for six seconds. Only the longest time on screen limits that.
- **A partial repair may worsen a fault that it leaves.** If no repair clears every fault, those
  that clear some are offered, and say what they leave. That can get worse, as when trimming an
  overlap makes a fast subtitle faster. Such a repair is never applied unseen.
- **An episode that an earlier version saved** isn't read afresh. It keeps that version's reading of
  speakers, angle brackets, minus signs, codes and hyphens until it's pasted again, though a code
  that was left within a word counts as no characters. Its waivers for hanging over a cut go by the
  frames lacking in all, and not at each end, and one that counted cuts and not frames returns to
  the queue once.
- **The first screen keeps the last episode's cuts,** since the next may be a new draft of it. While
  the subtitles differ from that episode's and she hasn't touched the cuts, it warns "These cuts are
  from the last episode." and offers **Clear the cuts**. She can still go on with them.
- **When another tab saves,** an open dialog closes without asking, even if it has typing in it.

## The rules, and how they're kept

The search for repairs (site/src/search) isn't proved. Instead, one small check
(site/src/rules/repair.stet) runs on every repair before it's offered, and again before it's
applied. It's proved that a repair which fails the check is refused, and what follows from passing
it, for any episode (site/src/rules/promises.stet).

**The proofs are about the episode as the page has read it.** Reading the file and writing it out
are only tested. That includes telling words from tags and codes, counting characters, and finding
each subtitle's speakers and its place on the screen. So if the page takes words for a tag, or
misses a speaker's label, the rules below about words and speakers don't protect them.

**Proved,** for any step that finishes:

- **No new overlap.** After a repair, two subtitles share a frame only if they shared it before.
- **No harm to a neighbor.** Every other subtitle keeps its lines, gains no fault, and has none made
  worse. It only gives up frames that it doesn't need for reading, and none from a side of a cut
  that would then be short of its clearance.
- **The repaired subtitle gains no new kind of fault,** though one that it keeps may get worse. A
  merged one has none at all.
- **Whatever moves lands clear.** No start that a repair moves or makes is just after a cut, no such
  end is just before one, and neither is beside a gap that flickers. A gap is only measured from one
  subtitle to the next in the file. So where one outlasts the next, as a sign over dialogue may, a
  flicker after it isn't listed, and a repair can make one.
- **Only the editor changes wording.** Repairs, waivers and new limits keep every word in order,
  with its speaker and its tags. A rewording changes just the one subtitle. A dash that opens a line
  usually counts as a speaker's mark and not as wording, so a repair that makes new lines may add,
  drop or restyle one. Telling it from a minus is only tested.
- **New lines show who's speaking.** No line that a repair makes has two speakers, and a change of
  speaker between its lines has a dash or a label. Keeping a label or a hyphenated word with what
  follows it, and adding no dash within one speaker's words, are only tested.
- **A merge keeps all of these rules, as One speaker or as Two speakers.** Switching between them
  changes no word, time, waiver or fault. It can only change the speaker of words after the join
  that have no mark of their own. That it gives the reading that she chose, and leaves the other
  changes of speaker, is only tested.
- **A subtitle keeps its place on the screen,** in both halves of a split. Refusing a position
  that's typed into a rewording is only tested.
- **Only subtitles in the same place on the screen are merged,** and never across a pause of over a
  second, on the screen or in the speech.
- **A subtitle with a code among its words** is never split or merged.
- **Cuts are respected.** A repair never makes a subtitle cross a cut that it didn't (or, for a
  merge, that neither part did), or hang over one that it didn't.
- **A subtitle stays with its speech,** which is taken to be the times that it came with. However
  many repairs there are, none takes its start further from the speech than **Repairs may move**
  allows, or than it already was. None extends its end to more than a second and a half after the
  speech. A merge counts as one speech, from its first part's start to the later end. A split
  divides the speech at an estimate, which is only tested, and leaves just a gap between its halves.
- **No neighbor is cut short,** that is, trimmed to end more than **Repairs may move** before its
  speech does. The repaired subtitle may be, but only if it stayed too long or crowded the next, and
  by no more than that fault and a cut's clearance.
- **An offer names just the faults that it leaves.** Putting them into words is only tested.
- **Your timing gives the subtitle the start and end that are read from her two fields,** and keeps
  its words, lines and place, and every other subtitle, as they were. New times are offered just
  when they pass the check on a repair, so they keep all of the rules above, and a refusal always
  has a reason. Reading the fields' text, the arrow keys, and that the sentence gives the right
  reason and figures, are only tested.
- **Fix the easy ones** keeps the rules above, makes no fault worse, cuts nothing short, and changes
  no subtitle that's listed as waived. Each one that it changes either leaves the queue with no
  fault, or only moves its nearer edge to clear a neighbor's near miss. A second press has nothing
  to do.
- **Fix the easy ones never runs a line on after one that ended a sentence.** Telling which lines
  end one, and the caution on the offers that do run one on, are only tested.
- **All times are whole frames,** since there's no other way to hold one. Milliseconds go to their
  nearest frame, and a frame's milliseconds lead back to the same frame.
- **A preset's figures in frames** stand for the same times at every rate, to within half a frame.
  That the fields show them, and follow a change of rate, is only tested.
- **The list of faults is exact.** The queue and the exceptions are made from one list, which has
  every fault, only real ones, and no subtitle twice. A subtitle has a fault just when it breaks
  that limit. An overlap is a fault of the earlier subtitle, listed once however many it overlaps.
  The size of a hang over a cut is only tested.
- **A waiver only covers what was waived.** A subtitle is listed as waived, with the editor's
  reason, just while its faults are no worse than those that she accepted, and neither end hangs
  worse over a cut. No repair makes a waiver, and a rewording drops one.
- **A waived subtitle is left alone.** No repair moves, splits or merges one that's listed as
  waived. If its waiver has lapsed and a repair moves it, the waiver can't come back.

**Checked by the compiler** (site/src/app.stet): only the editor's two dialogs can reword or waive,
and the page's code uses no network.

**Only tested:**

- That repairs are found, and that they help, since a page that offered none would keep every rule
  above. On generated episodes, there's a full repair whenever a slow search can make one from free
  time, no easy repair is passed over, and the check refuses nothing that the search proposes,
  unless it would put subtitles out of order. A near miss has an easy repair whenever a slow search
  finds one. The search can still miss one that needs its neighbors.
- The order of the offers, and that a neighbor is drawn along.
- That a merge which guesses its speakers says so, and which way. A test draws each kind of opening
  and ending, and compares the caution with the lines that a viewer would see.
- Reading and writing files, timecodes (including drop-frame) and tags, and choosing line breaks.
  After generated repairs, a plain model reads the delivered file, and has to find the pasted words
  in their places, every time on a whole frame, and just the faults that are listed. Others check
  each letter's style, each code's place, and that a viewer can tell who's speaking where the file
  uses the marks above, or she types them.
- That every word and number that she pastes or types reaches the viewer, or is refused with a
  reason. Tests draw words in angle brackets among real tags and play the file in both formats,
  draw numbers with and without a minus, and leave out a file's blank lines and numbers.
- All that the page shows and does: its figures, timelines, downloads, Undo, keys and saving, two
  tabs at once, a phone's width, and an episode of 1,200 subtitles. That includes sorting the list
  into open and waived, the caution on a repair that cuts a subtitle short, and the warning about
  the last episode's cuts.

## Other things that you'd notice

- The faults are: too fast, a long line, too many lines, too brief, staying too long, hanging over a
  cut, the three near misses, and an overlap or too small a gap. Like a flicker, that counts against
  the earlier subtitle.
- Hanging over a cut is measured in the frames that the subtitle lacks on each side, added up over
  its cuts. So 1 frame before a cut is worse than 11, and a waiver for 11 doesn't cover it. Nor does
  a waiver for the start cover the end.
- Besides extending, shifting, splitting and merging, a repair can trim a subtitle, delay the next
  one, bring it forward or break the lines afresh. At most five are shown, and apart from the order
  above, the gentlest is first. Your timing is in addition to those, and has no number.
- A repair borrows from up to three subtitles on each side.
- A subtitle that's still in the queue at delivery is listed as an exception, marked "Not reviewed".
  The list's heading gives Near a cut and Shortest pause, unless they're off.
- Cuts can be timecodes, clock times or plain seconds. If they count from another hour than the
  subtitles, the page offers to line them up, and leaves out any that would then come before zero. A
  timecode with a semicolon is only read at 29.97 drop-frame. To change the frame rate, start the
  episode again.
- The corrected file is in the format that came in, in order of time, with its tags and positions.
  It leaves out spare spaces, subtitles with no words, and WebVTT's cue names, word timings and any
  notes after the first subtitle. A position code such as `{\an8}` moves to the front of its
  subtitle, and one for a style, such as `{\i1}`, becomes a tag. Text that belongs to no subtitle
  is refused, with its line number, and so is any beside the times but settings such as `line:0`.
- Where the blank line between two subtitles is missing, a number just above the times is the next
  subtitle's only if it's one more than the last one's number. Otherwise the paste is refused, with
  that line's number, until she adds the blank line.
- In WebVTT, each `<` that the page shows as text is delivered as `&lt;`, whether it was pasted or
  typed, and counts as one character. SubRip keeps the bare sign.
- Any other code among the words, such as `{\fs20}`, counts as no characters and is delivered where
  it stood, or with the next word if it had a line to itself. The page can't tell what it does, so
  **that subtitle is never split or merged.** It can still be retimed, or have its lines broken
  afresh.
- Lines break only at spaces, and the choice of break is tuned for English. A word that's hyphenated
  at a line's end stays there.
- The browser asks before a reload loses typing, or work that it had no room to save.
- Undo goes back 100 steps, and starts afresh after a reload or a change in another tab.

## The code

| In site/src | |
|-|-|
| time | Frames, timecodes and lists of cuts |
| text | Subtitles, speakers, tags, codes, line breaks and files |
| rules | Limits, presets, faults, the check on a repair, its proofs, her typed times, and the job that the editor works on |
| search | Borrowing time, retiming, splitting, merging, ranking, and the easy repairs |
| explain | What the timelines show, and the words for faults, repairs, refusals and exceptions |
| page | The state and the views |

The page uses Stet's look, icons, dialogs, tabs, toasts, tooltips, shortcuts, uploads, undo,
data_table, diff_view and code_view. It leaves out three parts that might have fitted. The timelines
aren't in extra/zoomable, since they have to stay lined up with each other. The queue isn't in
extra/panes, since it needs no more width and goes above the timelines on a phone. The paste boxes
aren't code_view's `CodeField`, since subtitles are pasted there and have no syntax to color.
