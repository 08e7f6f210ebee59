# Reviews

Each review is as it was written. Bugs 1, 2, 3 and 6 have since been fixed, and a quoted cell may no longer run over several lines. The owner has settled the other questions and left bugs 4, 5 and 7, as README.md's "Known limits" says.

## 9 January 2027, at bd24d02

I drove the built page in Chromium, and tried:

- 150 random logs under random arcs, with uneven minutes, outages, resets, leap days and New Year. The six figures, the storms' count and total, and the eight largest storms all matched a separate model. Each log, saved and opened, drew the same page.
- About 50 odd files: quotes, byte order marks, line endings, strange numbers and dates, 2000 and 2099, and a file cut short or given twice.
- The largest logs. 600,000 lines open in 2 s, and ten years with 100 ignored columns (387 MB) in 20 s.
- Sweeps across the top of each dial, a canceled drag, a held key, Back, bad addresses, and two tabs that replace and forget one log.

I found four bugs, all in what's shown for your own log. None loses data or changes a storm's total or the verdict.

Every log below has the header `time,direction,speed,temperature,sunlight,counter`.

### Bugs, worst first

**1. Dates that the log lacks are shown as having had no rain.** Open this log, and go to `?record=own&show=rainfall&wind=all&season=16-16`, which is 11 to 20 June.

    2023-06-10 22:00,90,10,15,0,0
    2023-06-10 23:00,90,10,15,0,0
    2023-06-21 00:00,90,10,15,0,250

- Right: "–" for Rainfall and in the hubs, and a petal that can't be taken for a dry one. Those ten days are an outage in which 50 mm fell, and README.md says that "nothing that a log lacks is shown or counted as if it had been measured".
- Seen: Rainfall is "0.0 mm", and the hour dial's hub is "0 mm all day". The petal is drawn as a dry one is, and reads "11 Jun to 20 Jun: 0.0 mm in 0 hours". Widen the arc to 30 June, which adds one hour of unknown rain, and the figure and that hub turn to "–". A log of June to August likewise has "0.0 mm" for the winter.

**2. The dashed "Whole record" line draws 0% where there are too few hours.** Take 768 hourly lines from `2023-06-01 00:00`, at 10 km/h, with a counter that starts at 0 and rises by one on every line. The direction starts at 0 and turns 45° each day, as an eight-point vane gives it. Go to `?record=own&show=chance&wind=all&hours=0-11`.

- Right: the line is at 100% where there are hours, and is left out elsewhere, by the same rule and since "a share needs ten hours".
- Seen: it drops to 0% on 28 of the rose's 36 petals, and on the 32 petals of the season that the log doesn't reach. So a log in which it never stops raining is drawn as dry for most winds and most of the year. The petals themselves are rightly marked "Too few hours".

**3. The close-up can show no wind at all.** Open 60 lines, two hours apart from `2023-06-01 01:00`, each ending `90,10,15,0,0`.

- Right: arrows from the east, since lines may come at any spacing. The same log from `00:00` has 36.
- Seen: the Wind row is empty, with no arrow and no ring for a calm.

**4. In a tall window, a log that's dropped below the panels isn't opened.** Show record 1 in a window of 3840 × 2160 or 1440 × 2560, and drop a good log on the background more than about 1,880 px down.

- Right: it opens, since a log may be "dropped anywhere on the page".
- Seen: the page stays on record 1 and says nothing, and Chromium downloads a copy of the file.

### For the owner to decide

I saw each of these. README.md allows them, but they could hurt or mislead someone.

- **Should one bad counter value become a flood?** Any fall is taken as a reset to zero. Counters of 4512, 4511, 4512 give a storm of 902.4 mm, where no rain fell. A file that's cut short in its last cell, from 4512 to 451, opens with a storm of 90.2 mm. These storms have a reset badge, but Rainfall and the dials count them with no warning.
- **Should that go for a line that you asked to have dropped?** This is README.md's open question. 4512 at 09:50, 0 at 10:10 and 4512 at 10:50 give 902.4 mm, where your spreadsheet would give none. The other way round, a fall from 50 to 0 within the log's first hour is dropped: no reset is listed, and the hour counts as dry.
- **Is a wind from exactly 135° an east wind?** 45° is and 135° isn't, though the arc reads "45° to 135°". So on a vane of 8 or 16 points, NE is east and SE is south. A month whose only rain comes from 134° says "The hunch holds", and from 135° it says "The hunch is wrong".
- **Should a quoted cell be allowed to run over several lines?** With `"heavy` in a notes column on line 2 and `hail 1"` on line 5, lines 3 to 5 become part of the note. The file opens with an outage in their place, even with a mistake on line 4. Ditto marks (`"`) down a notes column lose every second line in the same way.
- **Should "Save this log" use another name?** It offers the thinned log under the original's name, without the dropped lines or the ignored columns. Saving it over the original would lose those.
- **Should a tie for the wettest quarter name one?** In bug 2's log, the east, the south and the west each have 19.2 mm, and the verdict says "The most rain in all, 19.2 mm, comes from the east."

## 9 January 2027, second review, at 0d1adbe

I drove the built page in Chromium, where the first review didn't look:

- 60 random logs, each on all five tabs under random arcs. Every petal's length, every needle, and the verdict with its counts of storms matched a separate model.
- The 30 of those that were hourly, against a build from before the ticket (65814db). The figures, dials, timeline, first page of storms and close-up were the same.
- Blocked storage, full storage with two tabs, a restart of the browser, a file that's mended and chosen again, a dropped folder, and files of up to 1.2 GB that aren't logs.
- Sorting on every column of the logbook, Back among key presses and during a drag, touch, dark mode, and widths from 320 to 1,280 px.
- Sweeps over ten years of hourly, two-hourly and daily lines, which took under 0.1 s a move.

I found three more bugs. None loses a kept log, or changes a storm's total or the verdict. The first review's four are still open, since no code has changed.

### Bugs, worst first

**5. A very large file crashes the tab, or fails with no reason.** Choose each of these with *Open a log*.

| File | Right | Seen |
|-|-|-|
| 300 MB of random bytes (`head -c 300M /dev/urandom`), standing for a video or an archive that's picked by mistake | Refused at line 1, and "the page stays as it was" | The tab crashes after about 47 s, in both of two tries. With 200 MB, the refusal takes 23 s |
| 5,200,000 lines, one a minute from `2015-01-01 00:00`, with 20 ignored columns of `12.5` (697 MB) | Refused at line 600,002 with the limit, as the ticket asks, and as it is without those columns | "Something went wrong.", with no file, line or limit |
| 600,000 such lines from `2020-01-01 00:00`, with 180 ignored columns (560 MB) | It opens, since it's within every limit that README.md gives | "Something went wrong.", and it isn't opened |

In the two logs, the cells after the time are `90,10,15.5,300,0`, under the first review's header.

**6. The Wind speed figure gives a share of the airfield's wind from fewer than ten hours.** Go to `?record=1&show=shelter&wind=9-9&hours=3-3&season=3-5`, which selects one hour.

- Right: no share, since "a share needs ten hours". Chance of rain, beside it, shows "–".
- Seen: "81% of the airfield’s", while the rose says of the same share "1 hour, too little to tell". A log of one line, with 6 km/h against the airfield's 1, has "600% of the airfield’s".

**7. A browser that blocks storage is said to hold a log that it never had.** In a new profile, set Chromium not to let sites save data, and open the page.

- Right: no *Forget my log*, and `?record=own` says that there's no log, or that this browser can't keep one.
- Seen: *Forget my log* is offered on the first visit, and answers "This browser wouldn’t remove your log." `?record=own` says "This browser couldn’t read a kept log". So someone who blocks storage is told that a log was kept, and can't be removed.

### For the owner to decide

I saw each of these. README.md doesn't rule them out, but they could mislead someone or cost them work.

- **Should a little rain be rounded to none?** In three years with 22 wet hours, all from the east, the verdict reads "The hunch holds. It rains in 0% of the hours with an east wind (22 storms), and in 0% with any other (0 storms)." Likewise, a hub shows 0.4 mm as "0 mm".
- **Should the timeline hide the rain of a calm, sunny hour?** Take a counter of 0 at 13:50 and 60 at 14:20, and then a calm with 700 W/m² at 14:50. That hour's 12.0 mm is the log's only storm, but it's painted orange, just as a dry hour would be. Any shower that clears to calm and sun by its hour's last line does this.
- **Should a tab forget a log that it has never shown?** Open a log in one tab that the browser has no room to keep, and then a small one in a second tab. The first tab still shows its own, but its *Forget my log* removes the second tab's too.
- **Should the logbook keep its place?** Sort the storms by Began, go to page 3, look at "Outages and resets", and come back. The sorting and the page are both lost, though the sorting outlasts a new record.
