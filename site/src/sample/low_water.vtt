WEBVTT

00:00:02.000 --> 00:00:05.120
<v Radio><i>Harbour control to the Marigold.
Come in, Marigold.</i>

00:00:06.000 --> 00:00:08.480
<v Mara>How long has he been out there?

00:00:08.560 --> 00:00:10.160
<v Tom>Since the tide turned. Six hours.

00:00:10.240 --> 00:00:12.640
<v Mara>And nobody called me?

00:00:13.200 --> 00:00:16.800
<v Tom>He said if anyone asked, he'd gone out for crab.

00:00:17.280 --> 00:00:19.120
<v Mara>In November.

00:00:19.840 --> 00:00:22.400
<v Tom>I don't ask questions, Sergeant.

00:00:23.000 --> 00:00:23.480
<v Mara>Try,

00:00:23.560 --> 00:00:26.000
<v Mara>just this once.

00:00:28.000 --> 00:00:30.800
[foghorn sounds]

00:00:32.000 --> 00:00:34.640
<v Ines>You'll wake the whole street.

00:00:34.720 --> 00:00:37.360
<v Mara>When did you last see your brother?

00:00:37.120 --> 00:00:39.600
<v Ines>Sunday. At the chapel.

00:00:40.000 --> 00:00:46.800
<v Ines>He sat at the back and wouldn't take his coat off.
Then he left before the second hymn had started.

00:00:47.600 --> 00:00:50.480
<v Mara>- Was he alone?</v>
<v Ines>- He's always alone.</v>

00:00:51.000 --> 00:00:54.000
<v Ines>Well, I suppose what I'm trying to
say is that he was really frightened.

00:00:54.080 --> 00:00:56.000
<v Mara>Of what?

00:00:56.800 --> 00:00:59.000
<v Ines>Of low water.

00:01:02.000 --> 00:01:04.800
<v Dr. Ash>Mind the weed, it's like glass.

00:01:05.000 --> 00:01:06.880
<v Dr. Ash>The boat came in by itself, bone dry.

00:01:06.960 --> 00:01:08.240
<v Tom>That's not possible.

00:01:08.320 --> 00:01:10.800
<v Dr. Ash>Tell that to the boat.

00:01:11.600 --> 00:01:15.200
<v Mara>Two cups.
Two plates.
One life jacket.

00:01:16.000 --> 00:01:18.400
<v Tom>So he had company.

00:01:19.000 --> 00:01:22.000
<v Mara>Get me the tide tables for 1987.

00:01:22.400 --> 00:01:24.000
<v Tom>Why 1987?

00:01:25.000 --> 00:01:27.840
<v Mara>Because that's the last time
anyone could walk to the island.

00:01:30.000 --> 00:01:38.400
<i>♪ The water is wide ♪</i>

00:01:39.200 --> 00:01:42.800
<i>♪ I cannot get o'er ♪</i>
