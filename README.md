# Taktwerk

Taktwerk is a builder for machine operator screens. You put gauges, lamps, trends, tanks, readouts and motors on a touch panel, and say which words of an invented controller each one reads, and how often. Taktwerk merges those words into requests, shows whether a slow serial line can keep them fresh, and points to the widgets that cost the most. It then exports the layout together with its reading plan.

It's a web page with no server, written in Stet. Stet's pages are experimental, and this one has only been tried in Chromium.

## Getting started

Run this in the project's folder, and open http://127.0.0.1:8080. It needs Node 22.15 or later.

    stet run --watch

The page opens on a sample bottling line, one of whose screens asks too much of the serial line. This is how to mend it.

1. Click **Conveyors** in the list of screens at the left. Its load, at the right, is 114.8%, and its verdict is Overloaded.
2. Press **Preview**. The panel runs on made-up values, and within a few seconds some widgets are marked Stale.
3. Under **Costliest blocks**, follow Infeed's link, "Slow to 250 ms and save 28.1%". The load falls to 86.7%, which is Tight.
4. Follow Belt tension's link, "Slow to 250 ms and save 17.7%". The load falls to 69.1%, which is Fresh, and the Stale marks soon go.
5. Press **Export** and then **Download**. You get `bottling-line-3.json`, which has the layout and every screen's plan. **Open** reads it again.

To build your own, choose **Empty project** under **New**, and use the tabs along the top. The **?** button lists the keys.

- On **Panel**, click a part or drag it onto the screen, and set its address and rate at the left. The map underneath shows the requests as they change. During the preview you can trip an alarm.
- **Reading plan** lists the open screen's requests, and draws their turns on the line. **List the words** and **List the turns** give the drawings' tips as text.
- **Tags** gives names to the controller's values, shows what uses each, and imports and downloads the list.
- **Motor blocks** defines each kind of motor once, as parts at offsets from a base address. A change reaches every motor that uses the block.
- **Alarms** has the alarm bits and their rate.
- **Controller** has the line's speed and delay, the size limit for a request, and the forbidden ranges.

## The rules

The controller has 4,096 words of 16 bits. A *value* is a bit, or a number of one, two or four words, that a widget or an alarm reads. A *request* reads a run of words at a fixed rate, and a screen's *plan* is the requests that are sent while it's open.

### What must always hold

Every screen's plan keeps these four rules. Whether the line has time for the plan is a separate question, which the verdict answers.

1. Every value on the screen is read whole by one request, at least as often as its rate, unless its widget is hidden.
2. No request is longer than the size limit, runs past the end of the memory, or includes a forbidden word.
3. No request reads just part of a value or a tag, even one that's hidden, unused or on another screen.
4. Every alarm is read at least as often as the alarm rate, whichever screen is open. That includes the alarms of motors that are hidden or on other screens.

Every project keeps the next four. An edit or an import that would break one is refused with the reason, and a file or a saved project that breaks one isn't opened.

5. It has a screen, a block for each motor and motor tag, and distinct ids from 1 to 999,999,999.
6. It has at most 1,000 values, hidden or not. None is past word 4095, forbidden, or partly on another. Values may share exactly the same words, as the bits of a status word do.
7. It has at most 2,000 tags, whose names are trimmed, not empty, and unique ignoring case. None is past word 4095, or partly on a value or another tag. A motor tag counts as its block's parts, and an unused tag may lie in a forbidden range.
8. Whatever is bound to a tag reads exactly that tag's words, in its type.

These hold too.

9. After any edits, undos and redos, every screen shows the plan that it would if the project were opened afresh.
10. An unused tag changes no plan.
11. An import is applied whole or not at all, as one Undo step. If it's accepted, it skips no row but one that's blank, or filled only in the header's ignored columns.
12. A hidden widget is never drawn in the preview.
13. Showing a hidden widget is never refused, though a tab that has missed another's changes has to catch up first. Hiding a widget and showing it again gives back the same project, with the same plans.
14. A new alarm, or a block's new alarm or lamp, never gets a bit that a tag, an alarm or a widget has, hidden or not. For a block, that goes for all of its motors and motor tags. A number has all the bits of its words.

### Loads and verdicts

A request takes 13 bytes and two more for each word, at 11 bits a byte, and then the controller's answer delay. Nothing is lost or retried. A screen's *load* is the share of the line's time that its requests take.

The verdict comes from playing out the line's ten-second cycle.

| A screen is | If |
|-|-|
| *fresh* | Every request is answered within its period, and the load is 80% or less. |
| *tight* | Every request is answered within its period, but the load is above 80%. |
| *late* | The load is 100% or less, but a request waits too long behind others. |
| *overloaded* | The load is above 100%. |

Fresh means one answer in each period, so two answers can be almost two periods apart.

The planner looks for the cheapest requests. If a lower size limit would cure a late screen, it uses the highest that does, and says so. It tries no other way of cutting up the requests.

A request's cost is shared among the values that it serves, by the words a second that each asks for. The saving in a "Slow to…" link is found by planning again, so it can differ from the share.

### The order on the line

The order is the same in the preview, in the drawing and the list of turns, and on the real panel. Alarms are bits, and all have one rate.

- An alarm is *overdue* once its newest answer is two alarm periods old, or older. Until it has an answer, that's counted from when the preview began to watch it. Any answer that has its word counts, even from a request that's too slow to serve it.
- Whenever the line is free and an alarm is overdue, the open plan's request that serves it goes next, as its turn in its current period. The alarm that has waited longest goes first, and a tie goes by the plan's order. If overdue alarms fill the line, widgets go stale.
- Otherwise the nearest deadline goes first.
- When the screen or plan changes, the alarms keep their ages. An exchange that's under way is finished, and its answer counts. The new plan's periods begin when the line comes free.

So however the operator moves between screens, an overdue alarm waits only for the exchange under way and for alarms that have waited at least as long. A fresh or tight screen that stays open from the start goes by its deadlines alone. The order changes no plan, load or verdict, but it does decide which of a busy screen's requests are marked late. One that never gets a turn is late.

### What the panel draws

The preview marks a widget stale when one of its periods passes with no answer. The periods are counted from when the screen was opened, but an answer that's over two periods old is always stale.

The panel never cuts a digit or a sign off either end of a number, in the editor or the preview. That includes a scale's ends and a motor's lines. A number that's too wide for its frame is drawn smaller, and any other keeps its size. Its unit, and a motor's bars and names, give way first. A trend's numbers move clear of the Stale and Hidden marks. A float on a scale that spans less than 1 is shown with three decimals.

The banner never hides how many alarms are raised. With two or more, it begins with their count, as in "5 alarms". The names follow as far as there's room, newest first, by when the panel read each one going from clear to raised. Those from one answer are in the order of the Trip an alarm menu, and a change of screen keeps the order.

### Editing and saving

What's typed in a field is saved when you leave it or press Enter. A reload drops it. So does Escape in a widget's settings, on any page and during the preview, with no Undo step.

A field refuses a number outside its range, or text that isn't a number, and says what it takes. A scale's ends may have up to three decimals, after a point or a comma, so "1,000" there is one and not a thousand.

New widgets and alarms get addresses that are clear of tags. A new alarm takes the lowest spare bit in the newest alarm's word, unless a motor tag has that word, and otherwise gets a free word. A block's new alarm or lamp takes the lowest spare bit in the word of the block's first lamp or alarm, or else bit 0 at the offset that a new number would get. You can still type in a bit that's shared.

The project is saved in the browser at each change, where it outlasts a crash. Undo goes back 200 steps, and not past a reload or a change in another tab. If a tab has missed another's changes, its next edit is refused and it catches up.

If the saved project can't be read, the page warns and shows the sample. **Download the saved text** then gives the text exactly as it was stored, and changes nothing.

### Hidden widgets

The **Hidden** switch in a widget's settings takes it off the line without deleting it. It's off at first, and each change is one Undo step.

Nothing is read for a hidden widget but a motor's alarms, which count under Alarms among the costliest blocks. So hiding a motor saves less than deleting it, and its hidden duplicate adds to the load. Otherwise, plans, loads, verdicts and the costliest blocks are what they'd be without the widget. Words that it shares with something else are still read for that, at that one's rate, and a request may pass over its words as it does over unused ones.

In the editor it stays in place, dimmed and marked "Hidden", with no made-up value. It can be selected, moved, edited and deleted, and Duplicate gives a hidden copy. It keeps its settings and its words, so an edit that's refused while it's shown is refused while it's hidden. If it's bound, it follows its tag and counts as a user.

### Tags

A tag names one of the controller's values. It has an address and a type, which is one of the four number formats, a numbered bit, or a motor of some block.

A gauge, trend, tank or readout can be bound to a number tag, a lamp or an alarm to a bit tag, and a motor to a motor tag. To bind one, pick a tag in its Tag field, which offers the first 100 that suit what you type. It then takes its address and its format, bit or block from the tag, and keeps the rest. Unbinding keeps what it had, and Duplicate gives an unbound copy. A tag in use can't be deleted, or given a type that a user of it can't show. **Bind matching** binds everything unbound whose address and type match exactly one tag.

**Import tags** reads UTF-8 CSV.

- The separator is a semicolon if the header has one, and otherwise a comma. Case and surrounding spaces are ignored.
- The columns are `name`, `address`, `type`, and where needed `bit` and `block`, in any order. Other columns are ignored.
- The types are `int16`, `int32`, `float32`, `float64`, `bit` and `motor`.
- A block's name must match exactly one block. Blocks may share a name, but while two do, a row that names them is refused, even in a list that the page downloaded.
- A short row is read as if it ended in blanks. A row with a filled cell beyond the header is refused, whatever its other cells hold.
- A known name updates its tag, which keeps its spelling and bindings. A new name adds a tag, and tags that the file lacks stay.
- Only the final result is judged. A refusal lists every malformed or repeated row by its line, or else a rule that the result would break.
- Before anything changes, a summary gives the counts, and each screen's load and verdict before and after.

**Download tags** writes the list in that form, with semicolons and a byte order mark. A name that a spreadsheet would run as a formula, such as `=A1-M1`, gets a `'` before it, which an import takes off again.

### The export

The export is one JSON file with the layout and every screen's plan. A late or overloaded screen is exported too, with a warning in the dialog and its verdict in the file.

- The order on the line is given by `sending_order` and `alarm_overdue_ms` at the top, and `serves_alarm` on each request.
- The layout lists the tags as `tags`. Whatever is bound has a `tag_id`, beside its own address and type.
- A hidden widget is in the layout with `"hidden": true`.
- A scale's ends have three decimals, as in `6.000` and `1.600`, which the real panel reads.

An export or a saved project that lacks any of these still opens, with no tags or nothing hidden.

### Speed

The page serves 100 screens. An edit to one screen that changes no alarm takes about as long as if that were the only screen, and so do its Undo and Redo. Renaming a motor, hiding it or changing its rate is such an edit. With 1,000 values on one screen, an edit takes a second or two. With 2,000 tags, a rename in the sample takes about as long as with none, and on 100 screens with everything bound it takes some 15 ms longer.

Opening or exporting a project may plan every screen again while the page waits. So may a change to a motor block, the controller, the line or the alarms, which includes adding, deleting or readdressing a motor that has an alarm. That takes 3 to 6 s for 500 scattered alarm words on 100 screens. An import that moves alarms plans every screen for its summary, and again when it's applied, which takes about 2 s each time for 100 screens and 200 motors.

## Limits

- Opening 500 adjacent alarm words on 100 screens, with five rates on each and a size limit of 125, takes over 20 s. So does moving one of those alarms, or exporting.
- A "Slow to…" link can make a fresh screen late.
- The first edit ends the offer to download an unreadable saved project.
- A placed motor doesn't grow with its block, so a part can be read and not seen.
- A number shrinks to fit only its frame's width. In a readout three cells high, or a tank or a trend of three or four, the bottom edge cuts through a whole number or hides it.
- The panel's own buttons don't reach all of 100 screens, and their names can't be read.
- Widgets on the same words share one made-up value, which a hidden one's scale can set.
- "Maße" and "Masse" are one tag name.
- An import ignores a header's unnamed columns. So under `name;address;type;;;`, the slipped row `;;;Flow;602;float32` is skipped as a comment.

## What's proved, and what's only tested

The proofs cover the calculations, and not the page around them. It's only tested that the page sends every edit to be checked, uses the open screen's plan, and draws, saves and undoes the right thing. The proofs don't rule out a crash, or a calculation that's slow or never ends, and they take the tables of formats, rates and speeds as given. A number that's typed or read from a file is checked against its type's range at run time.

| Proved | Only tested |
|-|-|
| **Every screen's plan keeps rules 1 to 4,** in any project that the page accepts. The search for cheap requests only proposes them, and a small proved check drops any illegal request and adds any missing one. | That the plan is the cheapest, and that a lower size limit is found if one cures a late screen. Both are compared with trying everything, on generated sets of four and of six values. |
| **A project is accepted exactly when it keeps rules 5 to 8.** | That no id is missed when they're compared, and the wording of a refusal. |
| **Each widget and alarm reads the words and the bit that its settings give,** at the rate that they give. | |
| **The export** has the whole layout, the sending order and the overdue time. For each screen it has exactly the plan's requests, which of them serve an alarm, the load and the verdict. | How a load is rounded to a percentage, the names under `serves`, the warnings, and that the file opens again. |
| **The page's plans are the same as the export's,** even when it reuses earlier plans to save time. It doesn't work out again a plan that it has kept. | That it keeps its last plans, that an edit leaves the other screens' as they were, and how long an edit takes. |
| **The load** is each request's time, as often as it's sent. **The verdict** is overloaded exactly when that's above 100%, and fresh only up to 80%. An answer at the very end of its period is on time. | That a screen is called late only if it is. Each block's share and the promised savings are compared with figures worked out by hand, and on generated projects the shares add up to the load. |
| **On a fresh or tight screen,** every shown value and every alarm gets a new answer in each of its periods, and no turn finds an alarm overdue. That's for the ten seconds that the verdict plays out, starting with a free line and no alarm waiting. It isn't promised just after a change of screen or plan. | That it stays so after those ten seconds, and that the preview of such a screen shows nothing stale. |
| **Overdue alarms go first.** If an alarm is overdue, the line doesn't rest, and its next request serves that alarm or one that has waited at least as long. Otherwise the nearest deadline goes first. Only an answer that has an alarm's word ends its wait. | That the line is told of every alarm, how a tie goes, which period an overdue turn counts for, and what happens at a change of screen or plan. |
| **The preview's line** is set up with exactly the plan's requests, at the project's speed and delay. | That the preview takes the turns as time passes, which values an answer updates, and the stale marks. |
| **The banner's list** has just those of the alarms that were last read as raised, each once. | Their order, and that their count is drawn in full. |
| **Whatever is bound follows its tag.** When a tag changes, what's bound to it takes its address and type, and keeps everything else. **An unused tag changes no plan.** | Which types a widget or an alarm can show, Bind matching, Add to screen and the list of users. |
| **The bit that's chosen for a new alarm, or for a block's new lamp, is one that nothing else has** (rule 14). | That a bit is found when one is spare, that it's the lowest, and that new widgets and numbers keep clear of tags. |
| **An import that's accepted** has a tag for each row that the file was split into, unless the row is filled only in the header's ignored columns, and applies them all. No tag is lost or respelled, and those that the file lacks are unchanged. Apart from the tags, only what's bound to them changes. | Splitting the CSV into rows, reading the header and each row's tag, writing the CSV, the faults and their lines, the summary, that a good file is accepted, and that no tag is added that the file doesn't list. |
| **A hidden widget costs nothing but its alarms.** A screen is planned as if its hidden widgets weren't on it, apart from their alarms. | That the loads, verdicts and costliest blocks then equal those of a project with the widgets deleted. |
| **The Hidden switch changes nothing else, and never decides whether a project is accepted.** Hiding a widget and showing it again gives back the same project. | That a hidden widget is never drawn in the preview, since only the list of widgets to draw is proved right. How the editor draws one, Duplicate, and that the switch is saved, exported and opened again. |
| **A new id** isn't already in use, and an import's new ids all differ. | That each new thing asks for one. |

That no number is cut at either end is only tested, by measuring each kind of widget in Chromium at nine widths and four scales.

The tests also have two plain models. The one in `rules/model.tests` shares no code with the planner. It has to agree on whether each generated edit or import is accepted, and it checks rules 1 to 4, the bindings, the load and the verdict again on the exported text. The one in `rules/sending.tests` has to agree on every turn of the line, over generated tours of the screens with edits along the way.

## Working on the code

    stet prove          # proves the rules
    stet test           # runs the tests, some of them in Chromium
    stet test --scripts # also times edits in the built page, and needs Python 3.10 or later
    stet release        # writes the site to site/dist

`site/src/rules` has plain types and functions, with the claims. `site/src/state` has the vars and the changes to them, and `site/src/views` draws them. The page's tests are in `site/src`, with a file for each subject. They share their steps in `helpers.tests`, and their projects in `rules/fixtures.tests`.

| To learn about | Read these, in `site/src/rules` |
|-|-|
| A project, and when it's refused | `project.stet`, `slots.stet`, `values.stet` and `checked.stet` |
| Planning | `promises.stet`, which spells out rules 1 to 4, and then `plan.stet`, `merging.stet` and `estimate.stet` |
| The costliest blocks | `shares.stet` and `slowing.stet` |
| The preview | `schedule.stet` and `simulation.stet` |
| Where new things go | `placing.stet`, `new_alarm.stet`, `new_part.stet` and `vacancy.stet` |
| Tags and hidden widgets | `bindings.stet`, `importing.stet` and `hiding.stet` |

The page uses Stet's look, icons, tabs, menus, dialogs, toasts, tooltips, shortcuts, combobox and file button, and extra/data_table, sortable, code_view and undo. It leaves out these parts.

- It doesn't use extra/panes, since the three columns have to restack on a tablet, and the panel already scales to its room.
- It doesn't use extra/zoomable, since a drag on the panel moves a widget, and the whole panel is always in view.
- It doesn't use extra/tree_view or diff_view, since there's no tree, and no texts to compare.
