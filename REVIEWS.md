# Reviews

## 9 January 2027, at bd24d02

I drove the built page in Chromium, and tried:

- 150 random logs under random arcs, with uneven minutes, outages, resets, leap days and New Year. The six figures, the storms' count and total, and the eight largest storms all matched a separate model. Each log, saved and opened, drew the same page.
- About 50 odd files: quotes, byte order marks, line endings, strange numbers and dates, 2000 and 2099, and a file cut short or given twice.
- The largest logs. 600,000 lines open in 2 s, and ten years with 100 ignored columns (387 MB) in 20 s.
- Sweeps across the top of each dial, a canceled drag, a held key, Back, bad addresses, and two tabs that replace and forget one log.

I found four bugs, all in what's shown for your own log. None loses data or changes a storm's total or the verdict.

Every log below has the header `time,direction,speed,temperature,sunlight,counter`.

### Bugs, worst first

**1. Dates that the log lacks are shown as having had no rain.** Open this log, and go to `?record=own&show=rainfall&wind=all&season=16-16`, which is 11 to 20 June.

    2023-06-10 22:00,90,10,15,0,0
    2023-06-10 23:00,90,10,15,0,0
    2023-06-21 00:00,90,10,15,0,250

- Right: "–" for Rainfall and in the hubs, and a petal that can't be taken for a dry one. Those ten days are an outage in which 50 mm fell, and README.md says that "nothing that a log lacks is shown or counted as if it had been measured".
- Seen: Rainfall is "0.0 mm", and the hour dial's hub is "0 mm all day". The petal is drawn as a dry one is, and reads "11 Jun to 20 Jun: 0.0 mm in 0 hours". Widen the arc to 30 June, which adds one hour of unknown rain, and the figure and that hub turn to "–". A log of June to August likewise has "0.0 mm" for the winter.

**2. The dashed "Whole record" line draws 0% where there are too few hours.** Take 768 hourly lines from `2023-06-01 00:00`, at 10 km/h, with a counter that starts at 0 and rises by one on every line. The direction starts at 0 and turns 45° each day, as an eight-point vane gives it. Go to `?record=own&show=chance&wind=all&hours=0-11`.

- Right: the line is at 100% where there are hours, and is left out elsewhere, by the same rule and since "a share needs ten hours".
- Seen: it drops to 0% on 28 of the rose's 36 petals, and on the 32 petals of the season that the log doesn't reach. So a log in which it never stops raining is drawn as dry for most winds and most of the year. The petals themselves are rightly marked "Too few hours".

**3. The close-up can show no wind at all.** Open 60 lines, two hours apart from `2023-06-01 01:00`, each ending `90,10,15,0,0`.

- Right: arrows from the east, since lines may come at any spacing. The same log from `00:00` has 36.
- Seen: the Wind row is empty, with no arrow and no ring for a calm.

**4. In a tall window, a log that's dropped below the panels isn't opened.** Show record 1 in a window of 3840 × 2160 or 1440 × 2560, and drop a good log on the background more than about 1,880 px down.

- Right: it opens, since a log may be "dropped anywhere on the page".
- Seen: the page stays on record 1 and says nothing, and Chromium downloads a copy of the file.

### For the owner to decide

I saw each of these. README.md allows them, but they could hurt or mislead someone.

- **Should one bad counter value become a flood?** Any fall is taken as a reset to zero. Counters of 4512, 4511, 4512 give a storm of 902.4 mm, where no rain fell. A file that's cut short in its last cell, from 4512 to 451, opens with a storm of 90.2 mm. These storms have a reset badge, but Rainfall and the dials count them with no warning.
- **Should that go for a line that you asked to have dropped?** This is README.md's open question. 4512 at 09:50, 0 at 10:10 and 4512 at 10:50 give 902.4 mm, where your spreadsheet would give none. The other way round, a fall from 50 to 0 within the log's first hour is dropped: no reset is listed, and the hour counts as dry.
- **Is a wind from exactly 135° an east wind?** 45° is and 135° isn't, though the arc reads "45° to 135°". So on a vane of 8 or 16 points, NE is east and SE is south. A month whose only rain comes from 134° says "The hunch holds", and from 135° it says "The hunch is wrong".
- **Should a quoted cell be allowed to run over several lines?** With `"heavy` in a notes column on line 2 and `hail 1"` on line 5, lines 3 to 5 become part of the note. The file opens with an outage in their place, even with a mistake on line 4. Ditto marks (`"`) down a notes column lose every second line in the same way.
- **Should "Save this log" use another name?** It offers the thinned log under the original's name, without the dropped lines or the ignored columns. Saving it over the original would lose those.
- **Should a tie for the wettest quarter name one?** In bug 2's log, the east, the south and the west each have 19.2 mm, and the verdict says "The most rain in all, 19.2 mm, comes from the east."
