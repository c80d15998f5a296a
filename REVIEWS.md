# Reviews

## 2027-01-09, at ba83a06 (hidden widgets)

### What was tried

All of it was in the released page, in Chromium, unless it says otherwise.

- **Plans.** 60 random projects of six screens, with hidden widgets, shared words and motors. A separate model checked each export against the four rules (the projects had no tags), and worked out the loads and verdicts again. Deleting the hidden widgets, other than motors, changed no plan or share. 21 previews of fresh or tight screens drew no hidden widget and no stale mark.
- **Late screens.** Of 300,000 random screens given straight to the planner, 14,129 were late. No lower size limit would have cured any of them.
- **Editing.** 12,000 random clicks, drags, keys and entries, with tags bound, and a reload and a checked export every 150. There was no panic, and no reload changed a load. Also a double click on Delete, keys behind a dialog, and entries left unfinished.
- **Saving.** Two tabs, full storage, a killed browser and an unreadable saved project.
- **Tag lists.** Stray quotes, mixed line ends, other encodings, a repeated header, and a download and import of 21 awkward names.
- **Size.** 999 values on one screen, and 100 screens with 500 and 900 alarms.

No wrong plan, load or verdict was found, and no lost work.

### Bug: 500 alarm words on 100 screens take four times as long as README.md's limit

**Input.** Open this project. It's at the limit of 1,000 values, and every screen is fresh at 52.9%.

```python
import json
rates = ["ms100", "ms250", "ms500", "s1", "s2"]
readout = {"type": "meter", "style": "readout", "quantity": {"format": "int16"}}
def widget(n):
    frame = dict(x=8 * (n % 5), y=0, width=8, height=5)
    return dict(id=2000 + n, name=f"W{n}", frame=frame, address=1000 + n, rate=rates[n % 5], content=readout)
print(json.dumps(dict(format="taktwerk-1", layout=dict(
    name="Plant", controller=dict(size_limit=125), link=dict(speed="b9600", delay_ms=10), alarm_rate="s10",
    alarms=[dict(id=1000 + i, message=f"A{i}", address=i, bit=0) for i in range(500)],
    screens=[dict(id=1 + i, name=f"S{i}", widgets=[widget(5 * i + j) for j in range(5)]) for i in range(100)]))))
```

**The right answer** is a wait of 3 to 6 s. The owner asked README.md to give the limit, and that's what it gives "for 500 alarm words on 100 screens", with 13 s as the worst that was tried. On the same machine, the project in test/edit_speed.py with 500 alarms four words apart opens in 3.6 s.

**What it did.** The page froze for 24 s on Open, 26 s on a reload, 22 s on changing one alarm's address, and 22 s on undoing that. Export took 23 s and its Download another 22 s. Renaming and hiding a widget stayed under a second.

### For the owner to decide

None of these breaks a written rule, but each could hurt a user.

1. **A "Slow to…" link can make a fresh screen late, and doesn't say so.** Take 4,800 baud, a 20 ms delay, a limit of 32 and no alarms. Add readouts at 4–5 every 100 ms, 17–18 every 2 s, 19 every 1 s and 120 every 2 s. The screen is fresh at 68.1%. "Slow to 10 s and save 0.4%" on the second makes it late at 67.8%, though the plan that it had would still serve it on time. This is the gap that README.md names as "It tries no other way of cutting up the requests". Should the link warn, or not be offered?
2. **One edit ends the offer of an unreadable project.** With the saved text `{"name": "Füller 2", "screens": [`, the page warns and shows the sample. Move a gauge by one cell, and the warning and its download are gone, even after Undo and a reload. The text is still in the browser's storage, but the page has no way to it. Should the offer stay until it's dismissed?
3. **A hidden motor still loads every screen,** as README.md asks about. Hiding "Spray pump" gives the sample 46.7%, 114.8% and 40.9%, where deleting it gives 44.8%, 113.3% and 39.1%. Its hidden duplicate raises them to 49.4%, 117.5% and 43.6%, for an alarm at an address that the page chose.
4. **"Maße" and "Masse" are one name.** With the int16 tag Maße at 600, importing the row `Masse;610;float32` moves and retypes Maße, and adds nothing. The summary only counts one as changed. Should ß differ from ss, or the summary name what it changes?
5. **With 100 screens, the panel's own buttons reach only the first 55,** and their names can't be read. A selected widget's settings are below the whole list of screens, 4,800 pixels down.
6. **A hidden widget's scale can still set a shown one's made-up value.** Put a hidden gauge for 0 to 5,000 and then a shown one for 0 to 6 on the same words. The preview shows about 3,700 on the second.

## 2027-01-09, at 687caca (a second look)

### What was tried

This review looked where the one above didn't. All of it was in the released page, in Chromium, with real clicks, keys and touches.

- **Plans with tags.** 56 random projects with bound and unused tags, motors and forbidden ranges, some at the very end of the memory. A separate model checked 585 exported plans against the four rules and their loads. Each was also the cheapest that the model's own search could find.
- **Promised figures.** In those projects, 50 "Slow to…" savings, 56 loads at another speed and 33 import summaries all came true. The model agreed on 23 refused imports, and 127 Undos each gave back the earlier export.
- **Entries.** An unfinished entry followed by Escape, a reload, Undo, another screen or block, or a long scroll of the alarms. Also edits in a sorted tag table, double clicks on Delete in the lists, a German browser, and a tablet.
- **Files.** Exports that were cut short, doubled, nested, or saved with a byte order mark, and tag lists of 50,000 rows.
- **What the panel draws** in small frames, after a block has grown, and with many alarms tripped.
- **Size.** 900 bound alarms with 2,000 tags, 200 forbidden ranges, 100 late screens, and the Controller page and the preview with 1,000 values. None took over 8 s. A project like the slow one above still takes 24 s to open.

No wrong plan, load or verdict was found, no panic and no lost work. There are three small bugs.

### Bug 1: Escape keeps the entry, in the preview and on every page but Panel

**Input.** In the sample, select "Fill pressure" and press Preview. Type 130 as its Address, press Escape, and press Stop.

**The right answer** is that the gauge still reads 102, and Filler stays at 46.7%. README.md says of what's typed that "Escape drops it in a widget's settings", and it does while the panel is being edited.

**What it did.** Escape did nothing, and 130 was saved when the field was left. Filler went to 56.6%, and was still there after a reload. The same happens with Reading plan, Tags, Motor blocks, Alarms or Controller open, which all show the same settings.

### Bug 2: a block's new alarm or lamp takes a bit that a tag has

**Input.** In the sample, import this list. Then open Motor blocks, and press "Add an alarm" under Variable drive.

```
name;address;type;bit
FillerManual;200;bit;2
```

**The right answer** is a free bit, such as bit 3. README.md says that "new widgets, alarms and parts keep clear of tags".

**What it did.** The new alarm got bit 2 at offset 0, with no warning. For "Filler drive", that's FillerManual's bit, so the exported panel would raise an alarm whenever the filler is in manual. It's the same if a lamp is bound to the tag, and tripping the alarm in the preview then lights that lamp. "Add a lamp" likewise takes bit 2 when one of the project's own alarms has it.

### Bug 3: a row with more cells than the header can be dropped without a word

**Input.** Import this list, whose last row has slipped three columns to the right.

```
name;address;type
Level;600;int16
;;;Flow;602;float32
```

**The right answer** is a refusal that names line 3. The owner settled that a row with more cells than the header is refused, and README.md excuses only extra cells that are blank. The file has no column for a comment.

**What it did.** It accepted the file, added Level, and said nothing of Flow. With the row two columns to the right, it's refused.

### For the owner to decide

1. **A number that doesn't fit its frame is cut, and looks like another.** Narrow "Bottles today" to four cells, and 88,181 is drawn as "88,1". At five cells, 44,090,404 is "44,09". A German reader would take both for decimals. Should it shrink, or show that it's cut?
2. **A placed motor doesn't grow with its block.** Add four numbers to Variable drive. The fourth is read and paid for, but no motor of the sample shows it, and nothing says that it's there. Should the motors grow, or be marked?
3. **The banner has room for about four alarms.** Trip the sample's own three and "Infeed: Fault". Tripping "Spray pump: Tripped" then changes nothing that can be seen on Filler. Should the banner give a count, or put the newest first?
4. **A scale's maximum of "250,000" or "250.000" becomes 250,** even for a 32-bit counter, whose value the panel writes as "88,181". README.md names this. An address goes the other way, where "1,000" is word 1000, and "1.000" is refused even in a German browser. Should an entry that could mean either be refused?
