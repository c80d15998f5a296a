# Taktwerk

A builder for machine operator screens. You put gauges, lamps, trends, tanks, readouts and motor blocks on a touch panel, and say which words of an invented controller each one reads, and how often. Taktwerk merges those words into requests, shows whether a slow serial line can keep them fresh, and points to the blocks that cost the most.

It's a web page with no server, written in Stet. Stet's pages are experimental, and this one has only been tried in Chromium.

    stet run --watch    # serves the page, and needs Node 22.15 or later
    stet prove          # proves the rules
    stet test           # runs the tests, some of them in Chromium
    stet test --scripts # also times edits in the built page, and needs Python 3.10 or later
    stet release        # writes the site to site/dist

## Questions for the owner

The page does what this says, until it's told otherwise.

- **Is a header's unnamed column one of its ignored columns?** It is. So under `name;address;type;;;`, the row `;;;Flow;602;float32` is skipped as a comment. A spreadsheet pads its header like that when a row has slipped to the right. Refusing such rows would also refuse a list with notes in an unnamed column.
- **Should a number shrink in a frame that's too low for it?** It only shrinks to fit the width. In a readout three cells high, or a tank or a trend of three or four, the frame's bottom edge cuts through a whole number or hides it.

## Using it

The page opens on a sample bottling line. For a quick tour, open its Conveyors screen and press **Preview**. The line is overloaded, so the widgets go stale. Follow the "Slow to…" links at the right until they recover.

- **Panel.** Click a part or drag it onto the screen, and set its address and rate at the left. The map underneath shows the requests as they change. **Hidden** takes a widget off the line without deleting it. **Preview** runs the plan on made-up values, and lets you trip an alarm.
- **Reading plan** lists the open screen's requests, and draws their turns on the line. **List the words** and **List the turns** give the drawings' tips as text.
- **Tags** names the controller's values, shows what uses each, and imports and downloads the list. To bind a widget or an alarm, pick a tag in its Tag field, which offers the first 100 that suit what you type.
- **Motor blocks** are defined once, as parts at offsets from a base address. A change reaches every motor that uses the block.
- **Alarms** and **Controller** have the alarm bits, the line's speed, the size limit and the forbidden ranges.
- **Export** gives one JSON file with the layout and every screen's plan, and **Open** reads it again.

The project is saved in the browser at each change, where it outlasts a crash. What's typed in a field is saved when you leave it or press Enter. Escape drops it in a widget's settings, on any page and during the preview, with no Undo step. So does a reload, in any field. Undo goes back 200 steps, and not past a reload or a change in another tab. If a tab has missed another's changes, its next edit is refused and it catches up. The **?** button lists the keys.

## What the owner has settled

**The order on the line** is the same in the preview, in the drawing and the list of turns, and on the real panel.

- An alarm is *overdue* once its newest answer is two alarm periods old, or older. Until it has an answer, that's counted from when the preview began to watch it. A change of screen or plan doesn't reset its age. Any answer that has its word counts, even from a request that's too slow to serve it.
- Whenever the line is free and an alarm is overdue, the open plan's request that serves it goes next, as its turn in its current period. The alarm that has waited longest goes first, and a tie goes by the plan's order. If overdue alarms fill the line, widgets go stale.
- Otherwise the nearest deadline goes first.
- An exchange that's under way when the screen or plan changes is finished, and its answer counts. The new plan's periods begin when the line comes free.

So however the operator moves between screens, an overdue alarm waits only for the exchange under way and for alarms that have waited at least as long. A *fresh* or *tight* screen that stays open from the start goes by its deadlines alone. The order changes no plan, load or verdict, but it does decide which of a busy screen's requests are marked late. One that never gets a turn is.

**The page serves 100 screens.** An edit to one screen that changes no alarm takes about as long as if that were the only screen, and so do its Undo and Redo. Renaming a motor, hiding it or changing its rate is such an edit. Opening a project, and edits that change the alarms, a motor block, the controller or the line, may plan every screen again while the page waits. That's 3 to 6 s for 500 alarm words on 100 screens, and the worst that was tried, 900 words with a request each, took 13 s. Adding or deleting a motor that has an alarm, or changing its address, changes the alarms. Export plans every screen too. After any edits, undos and redos, every screen shows the plan that it would if the project were opened afresh.

***Fresh* means one answer in each period,** so two answers can be almost two periods apart.

**A late or overloaded screen is still exported,** with a warning in the dialog and its verdict in the file.

**The export gives the order,** as `sending_order` and `alarm_overdue_ms` at the top, and `serves_alarm` on each request. Earlier exports, which lack those, still open.

**A saved project that can't be read is offered for download.** The page warns and shows the sample. **Download the saved text** gives the text exactly as it was stored, and changes nothing.

**An imported row with more cells than the header is refused,** unless the extra cells are blank, and whatever its other cells hold. A short row is read as if it ended in blanks, and one with nothing but a comment is skipped.

**Hiding a motor doesn't silence its alarms.** So it saves less than deleting it would, and its hidden duplicate adds to the load.

**Blocks may share a name.** While two do, a row that names them is refused, even in a list that the page downloaded.

**The real panel reads a scale's decimals.** The export writes three for each end, as in `6.000` and `1.600`.

**On the other questions in REVIEWS.md,** the page stays as it is.

## Numbers and the banner

**The panel never cuts a digit or a sign off either end of a number,** in the editor or the preview. That includes a scale's ends and a motor's lines. A number that's too wide for its frame is drawn smaller, and any other keeps its size. Its unit, and a motor's bars and names, give way first. A trend's numbers move clear of the Stale and Hidden marks.

**The banner never hides how many alarms are raised.** With two or more, it begins with their count, as in "5 alarms". The names follow as far as there's room, newest first, by when the panel read each one going from clear to raised. Those from one answer are in the order of the Trip an alarm menu, and a change of screen keeps the order.

## Hidden widgets

Every widget has a **Hidden** switch in its settings. It's off at first, and each change is one Undo step.

These must always hold:

- **A hidden widget is never drawn in the preview.**
- **Showing a hidden widget is never refused.** As with any edit, a tab that has missed another's changes has to catch up first.
- **Hiding a widget and showing it again gives back the same project, with the same plans.**
- **Hiding takes no alarm out of any plan.** A hidden motor's alarms are still read, and count under Alarms among the costliest blocks.

Apart from those alarms, nothing is read for a hidden widget. Plans, loads, verdicts and the costliest blocks are what they'd be without it. Words that it shares with something else are still read for that, at that one's rate, and a request may pass over its words as it does over unused ones.

In the editor it stays in place, dimmed and marked "Hidden", with no made-up value. It can be selected, moved, edited and deleted, and Duplicate gives a hidden copy. It keeps its settings and its words, so it counts toward the 1,000 values, and an edit that's refused while it's shown is refused while it's hidden. If it's bound, it follows its tag and counts as a user.

The switch is saved, and the export keeps the widget in the layout with `"hidden": true`. Earlier projects open with nothing hidden.

## Tags

A tag names one of the controller's values. It has an address and a type, which is one of the four formats, a numbered bit, or a motor of some block. A project holds 2,000 at most, apart from its 1,000 values. Names are trimmed, not empty, and unique ignoring case.

These must always hold:

- **Whatever is bound reads exactly its tag's words, in its type,** after any edit, import, Undo or Open. A file where they disagree isn't opened.
- **A tag, used or not, fits in the memory, and doesn't lie partly on another tag or a value.** A motor tag counts as its block's parts. An unused tag may lie in a forbidden range.
- **No request splits a tag, and an unused tag changes no plan.**
- **An import is applied whole or not at all,** as one Undo step.
- **An accepted import skips no row** but a blank one, or one that's filled only in the header's ignored columns.

**Binding.** A gauge, trend, tank or readout can be bound to a number tag, a lamp or an alarm to a bit tag, and a motor to a motor tag. It then takes its address and its format, bit or block from the tag, and keeps the rest. Unbinding keeps what it had, and Duplicate gives an unbound copy. A tag in use can't be deleted, or given a type that a user of it can't show. **Bind matching** binds everything unbound whose address and type match exactly one tag. New widgets and alarms get addresses clear of tags.

**A block's new alarm or lamp never gets a bit that something else has,** whether that's a tag, an alarm or a widget, hidden or not, in any of the block's motors and motor tags. A number has all the bits of its words. The part gets the lowest spare bit in the word of the block's first lamp or alarm, or else bit 0 at the offset that a new number would get. A shared bit can still be typed.

**Import tags** reads UTF-8 CSV. The separator is a semicolon if the header has one, and otherwise a comma. The columns are `name`, `address`, `type`, and where needed `bit` and `block`, in any order. The types are `int16`, `int32`, `float32`, `float64`, `bit` and `motor`, and a block's name must match exactly one block. Case and surrounding spaces are ignored. A known name updates its tag, which keeps its spelling and bindings, a new name adds one, and tags that the file lacks stay. Only the final result is judged. A refusal lists every malformed or repeated row by its line, or else a rule that the result would break. Before anything changes, a summary gives the counts, and each screen's load and verdict before and after.

**Download tags** writes the list in that form, with semicolons and a byte order mark. A name that a spreadsheet would run as a formula, such as `=A1-M1`, gets a `'` before it, which an import takes off again.

Tags are saved and exported as `tags` in the layout. Whatever is bound has a `tag_id` there, beside its own address and type. Earlier projects open with no tags.

With 2,000 tags, a rename in the sample takes about as long as with none, and on 100 screens with everything bound it takes some 15 ms longer. An import that moves alarms plans every screen for its summary, and again when it's applied. That's about 2 s each time for 100 screens and 200 motors.

## The rules that it keeps

These are proved for the plan of every screen, in any project that the page accepts. `site/src/rules/promises.stet` spells them out.

1. Every value on the screen is read whole by one request, at least as often as its rate, unless its widget is hidden.
2. No request is longer than the size limit, runs past the end of the memory, or includes a forbidden word.
3. No request reads just part of a multiword value, even one that's hidden or on another screen, or of a tag, even one that's unused.
4. Every alarm is read at least as often as the alarm rate, whichever screen is open. That includes the alarms of motors that are hidden or on other screens.

The search for cheap requests isn't proved. It only proposes, and a small proved check drops any illegal request and adds any missing one.

The rules say what the plan asks for. Whether the line has time for it is the verdict's job.

### What else is proved, and where each proof stops

Three limits apply to all of the proofs:

- **They cover the calculations, and not the page around them.** It's only tested that the page sends every edit to be checked, uses the open screen's plan, and draws, saves and undoes the right thing.
- They don't rule out a crash, or a calculation that's slow or never ends.
- They take the tables of formats, rates and speeds as given.

| Proved | Only tested |
|-|-|
| **The export** has the whole layout, the sending order and the overdue time. For each screen it has exactly the plan's requests, which of them serve an alarm, the load and the verdict. So the four rules hold in the file. | How a load is rounded to a percentage, the names under `serves`, and that the file opens again. |
| **The page's plans are the same as the export's,** even when it reuses earlier plans to save time. It doesn't work out again a plan that it has kept. | That it keeps its last plans, that an edit leaves the other screens' as they were, and how long an edit takes. |
| **The load** is each request's time, as often as it's sent. **The verdict** is *overloaded* exactly when that's above 100%, and *fresh* only up to 80%. An answer at the very end of its period is on time. | That a screen is called *late* only if it is. |
| **On a *fresh* or *tight* screen,** every shown value and every alarm gets a new answer in each of its periods, and no turn finds an alarm overdue. That's proved for the ten seconds that the verdict plays out, starting with a free line and no alarm waiting. It isn't promised just after a change of screen or plan, when a value can miss a period and an alarm can be overdue. | That it stays so after those ten seconds, and that the preview of such a screen shows nothing stale. |
| **Overdue alarms go first.** If an alarm is overdue, the line doesn't rest, and its next request serves that alarm or one that has waited at least as long. Otherwise the nearest deadline goes first. Only an answer that has an alarm's word ends its wait. | That the line is told of every alarm, how a tie goes, and which period an overdue turn counts for. That at a change of screen or plan the alarms keep their ages, and the exchange under way is finished. |
| **The preview's line** is set up with exactly the plan's requests, at the project's speed and delay. | That the preview takes the turns as time passes, which values an answer updates, and the stale marks. |
| **The banner's list** has just those of the alarms that were last read as raised, each once. | Their order, which is compared with a model, and that their count is drawn in full. |
| **A project is accepted exactly when it keeps the rules for a project,** which are listed under this table. | That no id is missed when they're compared, and the wording of a refusal. |
| **Each widget and alarm reads the words and the bit that its settings give,** at the rate that they give. | |
| **Whatever is bound reads exactly its tag's words, in its type.** When a tag changes, what's bound to it takes its address and type, and keeps everything else. | Which types a widget or an alarm can show, Bind matching, Add to screen and the list of users. |
| **An unused tag changes no plan.** | That new widgets and numbers keep clear of tags. |
| **The bit that's chosen for a new alarm, or for a block's new lamp, is one that nothing else has.** For a part, that's in the block and in all of its motors and motor tags. | That a bit is found when one is spare, and that a part gets the lowest. |
| **An import that's accepted** has a tag for each row that the file was split into, unless the row is filled only in the header's ignored columns, and applies them all. No tag is lost or respelled, and those that the file lacks are unchanged. Apart from the tags, only what's bound to them changes. | Splitting the CSV into rows, reading the header and each row's tag, writing the CSV, the faults and their lines, the summary, that a good file is accepted, and that no tag is added that the file doesn't list. |
| **A hidden widget costs nothing but its alarms.** A screen is planned as if its hidden widgets weren't on it, apart from their alarms. | That the loads, verdicts and costliest blocks then equal those of a project with the widgets deleted. |
| **The Hidden switch changes nothing else, and never decides whether a project is accepted.** So no rule can refuse to show a widget. Hiding one and showing it again gives back the same project. | That a hidden widget is never drawn in the preview: only the list of widgets to draw is proved right. How the editor draws one, Duplicate, and that the switch is saved, exported and opened again. |
| **A new id** isn't already in use, and an import's new ids all differ. | That each new thing asks for one. |

The rules for a project are these:

- It has a screen, a block for each motor and motor tag, and distinct ids from 1 to 999,999,999.
- It has at most 1,000 values, hidden or not. None is past word 4095, forbidden, or partly on another.
- It has at most 2,000 tags, whose names are trimmed, not empty, and unique ignoring case. None is past word 4095, or partly on a value or another tag.
- Whatever is bound has a tag with the same address and type.

A number that's typed or read from a file is checked against its type's range at run time.

These are only tested too:

- **That the plan is the cheapest.** It's compared with trying every plan, on generated sets of four values. Shortening requests to cure a late screen is compared with trying every size limit, on generated sets of six.
- **Each block's share and the promised savings,** against figures worked out by hand. On generated projects, the shares add up to the load.
- **The export's warnings.**
- **That no number is cut at either end.** Each kind of widget is measured in Chromium, at nine widths and four scales.

A plain model, `rules/model.tests`, shares no code with the planner. It has to agree on whether each generated edit or import is accepted, and it checks the four rules, the bindings, the load and the verdict again on the exported text. Another, in `rules/sending.tests`, has to agree on every turn of the line, over generated tours of the screens with edits along the way.

## What the brief left open

- **An edit that would make a value unreadable is refused,** with the reason, so the rules hold at every moment. That's a value in a forbidden range, past word 4095, or partly on top of another. A number outside its field's range is refused in the same way, and so is text that isn't a number, by saying what the field takes. Values may share exactly the same words, as the bits of a status word do. A file or a saved project that breaks a rule isn't opened.
- **A scale's ends** may have up to three decimals, after a point or a comma. So "1,000" there is one, and not a thousand. A float on a scale that spans less than 1 is shown with three decimals.
- **The controller** has 4,096 words of 16 bits, and values of one, two or four words. The panel holds 1,000 values. With that many on one screen, an edit takes a second or two.
- **A request takes** 13 bytes, two more for each word, at 11 bits a byte, and then the controller's answer delay. Nothing is lost or retried.
- **The verdict** comes from playing out the line's ten-second cycle, with the nearest deadline first. A screen is *fresh* if every request is answered within its period, and *tight* if it's that but above 80% load. It's *late* if a request waits too long behind others, and *overloaded* above 100%. If a lower size limit would cure a late screen, the planner uses the highest that does, and says so. It tries no other way of cutting up the requests.
- **A request's cost is shared** among the values that it serves, by the words a second that each asks for. A saving is found by planning again, so it can differ from the share.
- **Alarms are bits,** and all have one rate.
- **A widget is marked stale** in the preview when one of its periods passes with no answer. They're counted from when the screen was opened, but an answer that's over two periods old is always stale.

## The code

`site/src/rules` has plain types and functions, with the claims. `site/src/state` has the vars and the changes to them, and `site/src/views` draws them. Start at `rules/project.stet`, `rules/promises.stet`, `rules/plan.stet` and `rules/merging.stet`. For tags, go on to `rules/bindings.stet` and `rules/importing.stet`, and for hidden widgets to `rules/hiding.stet`.

The page uses Stet's look, icons, tabs, menus, dialogs, toasts, tooltips, shortcuts, combobox and file button, and extra/data_table, sortable, code_view and undo. It leaves out these parts:

- **extra/panes,** since the three columns have to restack on a tablet, and the panel already scales to its room.
- **extra/zoomable,** since a drag on the panel moves a widget, and the whole panel is always in view.
- **extra/tree_view and diff_view,** since there's no tree, and no texts to compare.
