# How the Pack Broke

A web page that turns the checkpoint times of a bicycle race into ribbons of riders that split,
chase and merge along the road. It opens on a made-up race. It's written in Stet, whose pages are
experimental, and it has only been tried in Chromium.

    stet run --watch    # serves it at http://127.0.0.1:8080
    stet test           # runs the tests, some of them in Chromium
    stet prove          # proves the claims
    stet release        # writes the site to site/dist

## Using it

**Paste your times** from a spreadsheet, or open a CSV file. They stay in your browser.

    Rider,   Team,  Start km 0, Bridge km 40, Finish km 85
    Ann Lee, Tern,  0:00,       58:12,        2:03:40
    Bea Roy, Tern,  0:00,       ,             2:04:55
    Cy Diaz, Atlas, 0:00,       59:30,        DNF

- A time is `h:mm:ss` or `mm:ss`, with up to three decimals, and has to be later than the rider's
  last. The team and the distances are optional. A column with no times in it isn't a checkpoint.
- Each line is one rider. A quoted cell with both a line break and a separator in it is refused,
  since that's what two ditto marks look like, and they'd make one rider of two.
- An empty cell, a dash or `?` is a missed checkpoint. DNF, DNS, DSQ, DQ, OTL or ABD puts a rider
  out from there on. In a column of its own, such as Status, it applies after their last time, so a
  finisher who's disqualified is still shown as they rode.

**Read the picture.** A ribbon's width is its number of riders. The leaders are along one side, and
the open road between two ribbons is the time between their first riders. A pack is also pushed
over by the width of those ahead, so that none hides another, and the faint lines of equal time
bend to match. On a phone, the road runs down the page.

**Read the captions.** Each says which way a rider went, in the same words on the picture, on the
poster and in the list. The rider is compared with the group that they left, at the checkpoint where
they join the new one. Only those with a time there count.

- *Bridged alone:* they came up to the new group from behind, and more of the old one are behind
  them than ahead. The list shows a rising arrow.
- *Dropped back alone:* the new group came up to them from behind, and more of the old one are ahead
  of them than behind. The list shows a falling arrow.
- *Crossed alone:* anything else, such as a rider who's passed by a group and then chases onto it.
  That includes a tie, and an old group of whom nobody has a time. The list shows a level arrow.

**Explore it.** Point at a ribbon to fan it into cyclists, with their times at its end. Click to pin
the fan, and pick a rider to follow. The arrow keys go from pack to pack, and Escape goes back. The
slider sets the gap that breaks a pack. Replay rides the race again, and Save picture makes a poster.

## The rules

| Rule | What's proved, for every race | Where |
|-|-|-|
| Riders share a pack exactly when no gap between consecutive riders exceeds the chosen seconds. | That, to the millisecond. Nobody is in a pack behind a slower rider's, and each pack lists just its own riders. | `packs`, `story` |
| Every rider who enters a split comes out in a ribbon, or is marked. | Between two checkpoints, each rider is in exactly one stream, once. It joins their places at the two, each of which is a pack, missing or out. | `streams`, `story` |
| A missed checkpoint alone never means retirement. | A rider is only out if they have an out mark at that checkpoint or an earlier one. Any other blank is missing. A cell is read as an out mark exactly when it's one of the words above. | `story`, `sheet` |
| A rider is only said to have crossed alone if the times show it. | They have a time at every checkpoint on the way, and shared a pack at none in between. Nobody from the pack that they left was in the one that they joined. | `crossings` |
| Nobody is said to have bridged unless they came up to the new group from behind, and are then ahead of most of their old group's timed riders. Dropping back is the reverse. | A crossing counts as bridging, or as dropping back, exactly when the times show that. Who came from behind is judged at the checkpoint before, against two or more riders of the new group. | `crossings` |

The proofs are about calls that return, so they don't rule out a panic.

**The rest is only tested.** That includes reading the sheet and its times, and placing a DNF from a
column of its own. It includes that every crossing is found, that it starts from a group, and which
riders stand for the new group, and also the layout, the words, and what the page draws and does.
Packs and crossings are compared with plain models on generated races. Page tests read back the
report, the table, the fans and pixels of the canvas.

## Where the brief was silent

- Only riders with a time count toward a pack. So a missed time in the middle of a thin line of
  riders can break it in two.
- A rider who's never seen again stays missing to the end, unless the sheet says that they're out.
- A group is two riders or more, so catching a lone leader isn't a crossing. If somebody with a
  missed time could have come along, the caption's entry below the picture says so.
- If the new group has just formed from several packs, the one that gave it the most riders decides
  who came from behind. Of two that gave as many, it's the one in front.
- The picture has room for eight captions at most, and the list has them all. Riders who bridged get
  room first, and then the others, from the front of the race. Labels that would overlap are left
  out, and so are the names in a fan that's too crowded for them.
- The peloton is a pack with more than half of the timed riders. Riders on one time share a place.

## The code

It's all in site/src, with each file's tests beside it.

| Job | Files |
|-|-|
| Reading the sheet | `race`, `clock`, `columns`, `sheet` |
| The rules | `packs`, `streams`, `story`, `crossings` |
| Words | `words`, `ledger`, `results` |
| Layout | `geometry`, `chart`, `tints`, `labels`, `captions`, `scene`, `spots`, `fan` |
| Painting | `shapes`, `paint_*`, `poster` |
| State and views | `state`, `focus`, `replay`, `app`, `picture`, `editor`, `following`, `report`, `riders` |

The page uses Stet's look, icons, dialog, toasts, combobox, uploads, data_table, code_view and
gestures. It leaves out extra/zoomable, which magnifies a finished picture, where this one is laid
out again for each size and can magnify time alone. It leaves out widgets/tooltips too, since those
belong to elements, and a ribbon is only paint.
