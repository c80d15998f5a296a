# Reviews

## 2027-01-09, at ba83a06 (hidden widgets)

### What was tried

All of it was in the released page, in Chromium, unless it says otherwise.

- **Plans.** 60 random projects of six screens, with hidden widgets, shared words and motors. A separate model checked each export against the four rules (the projects had no tags), and worked out the loads and verdicts again. Deleting the hidden widgets, other than motors, changed no plan or share. 21 previews of fresh or tight screens drew no hidden widget and no stale mark.
- **Late screens.** Of 300,000 random screens given straight to the planner, 14,129 were late. No lower size limit would have cured any of them.
- **Editing.** 12,000 random clicks, drags, keys and entries, with tags bound, and a reload and a checked export every 150. There was no panic, and no reload changed a load. Also a double click on Delete, keys behind a dialog, and entries left unfinished.
- **Saving.** Two tabs, full storage, a killed browser and an unreadable saved project.
- **Tag lists.** Stray quotes, mixed line ends, other encodings, a repeated header, and a download and import of 21 awkward names.
- **Size.** 999 values on one screen, and 100 screens with 500 and 900 alarms.

No wrong plan, load or verdict was found, and no lost work.

### Bug: 500 alarm words on 100 screens take four times as long as README.md's limit

**Input.** Open this project. It's at the limit of 1,000 values, and every screen is fresh at 52.9%.

```python
import json
rates = ["ms100", "ms250", "ms500", "s1", "s2"]
readout = {"type": "meter", "style": "readout", "quantity": {"format": "int16"}}
def widget(n):
    frame = dict(x=8 * (n % 5), y=0, width=8, height=5)
    return dict(id=2000 + n, name=f"W{n}", frame=frame, address=1000 + n, rate=rates[n % 5], content=readout)
print(json.dumps(dict(format="taktwerk-1", layout=dict(
    name="Plant", controller=dict(size_limit=125), link=dict(speed="b9600", delay_ms=10), alarm_rate="s10",
    alarms=[dict(id=1000 + i, message=f"A{i}", address=i, bit=0) for i in range(500)],
    screens=[dict(id=1 + i, name=f"S{i}", widgets=[widget(5 * i + j) for j in range(5)]) for i in range(100)]))))
```

**The right answer** is a wait of 3 to 6 s. The owner asked README.md to give the limit, and that's what it gives "for 500 alarm words on 100 screens", with 13 s as the worst that was tried. On the same machine, the project in test/edit_speed.py with 500 alarms four words apart opens in 3.6 s.

**What it did.** The page froze for 24 s on Open, 26 s on a reload, 22 s on changing one alarm's address, and 22 s on undoing that. Export took 23 s and its Download another 22 s. Renaming and hiding a widget stayed under a second.

### For the owner to decide

None of these breaks a written rule, but each could hurt a user.

1. **A "Slow to…" link can make a fresh screen late, and doesn't say so.** Take 4,800 baud, a 20 ms delay, a limit of 32 and no alarms. Add readouts at 4–5 every 100 ms, 17–18 every 2 s, 19 every 1 s and 120 every 2 s. The screen is fresh at 68.1%. "Slow to 10 s and save 0.4%" on the second makes it late at 67.8%, though the plan that it had would still serve it on time. This is the gap that README.md names as "It tries no other way of cutting up the requests". Should the link warn, or not be offered?
2. **One edit ends the offer of an unreadable project.** With the saved text `{"name": "Füller 2", "screens": [`, the page warns and shows the sample. Move a gauge by one cell, and the warning and its download are gone, even after Undo and a reload. The text is still in the browser's storage, but the page has no way to it. Should the offer stay until it's dismissed?
3. **A hidden motor still loads every screen,** as README.md asks about. Hiding "Spray pump" gives the sample 46.7%, 114.8% and 40.9%, where deleting it gives 44.8%, 113.3% and 39.1%. Its hidden duplicate raises them to 49.4%, 117.5% and 43.6%, for an alarm at an address that the page chose.
4. **"Maße" and "Masse" are one name.** With the int16 tag Maße at 600, importing the row `Masse;610;float32` moves and retypes Maße, and adds nothing. The summary only counts one as changed. Should ß differ from ss, or the summary name what it changes?
5. **With 100 screens, the panel's own buttons reach only the first 55,** and their names can't be read. A selected widget's settings are below the whole list of screens, 4,800 pixels down.
6. **A hidden widget's scale can still set a shown one's made-up value.** Put a hidden gauge for 0 to 5,000 and then a shown one for 0 to 6 on the same words. The preview shows about 3,700 on the second.
