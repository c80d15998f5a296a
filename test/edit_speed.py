#!/usr/bin/env python3
"""Times edits to the first of 100 screens in the built page, and again with the other 99 deleted.
Then times a rename in the sample, with no tags and with 2,000.

A page test's clock is simulated, so this drives Chromium itself.
"""
import functools
import http.server
import json
import os
import shutil
import subprocess
import sys
import tempfile
import threading

ROUNDS = 3
SAMPLE = os.path.join(os.path.dirname(__file__), "../site/src/rules/earlier_export.json")


def widget(id, name, x, address, rate, content):
    frame = {"x": x, "y": 0, "width": 10, "height": 10}
    return dict(id=id, name=name, frame=frame, address=address, rate=rate, content=content)


def many_alarms(screen_count):
    lamp = {"type": "lamp", "bit": 0}
    return {
        "name": "500 alarms",
        "controller": {"size_limit": 125},
        "link": {"speed": "b9600", "delay_ms": 10},
        "alarm_rate": "s10",
        "alarms": [dict(id=1000 + i, message=f"A{i}", address=4 * i, bit=0) for i in range(500)],
        "screens": [
            dict(id=1 + i, name=f"S{i}", widgets=[widget(200 + i, "L", 0, 3500 + i, "ms100", lamp)])
            for i in range(screen_count)
        ],
    }


# On 100 screens this has 999 values, which leaves room for one more. A missing screen leaves its
# motors' alarms behind, so that the first screen has the same plan either way.
def many_motors(screen_count):
    project = many_alarms(screen_count)
    roles = [{"state": 0}, {"alarm": 1}] + 2 * [{"number": {"format": "int16"}}]
    parts = [dict(id=901 + i, name=f"P{i}", offset=i, role=role) for i, role in enumerate(roles)]
    motor = {"type": "motor", "block_id": 900}
    for i, screen in enumerate(project["screens"]):
        screen["widgets"] += [
            widget(400 + i, "M", 12, 1000 + 16 * i, "ms500", motor),
            widget(600 + i, "N", 24, 1008 + 16 * i, "s2", motor),
        ]
    blocks = [dict(id=900, name="Drive", parts=parts)]
    alarms = project["alarms"][:99] + [
        dict(id=2000 + i, message="Fault", address=1001 + 8 * i, bit=1)
        for i in range(2 * screen_count, 200)
    ]
    return dict(project, name="200 motors", alarms=alarms, blocks=blocks)


# Each is what to select first, and then an edit that changes no alarm.
LAMP_EDITS = [
    ("select('Lamp L')", "enter('Name', 'Burner')"),
    ("select('Lamp L')", "click('1 s')"),
]
OTHER_EDITS = [
    ("select('Lamp L')", "enter('Address', '3400')"),
    ("select('Lamp L')", "enter('Bit', '3')"),
    ("select('Lamp L')", "click('Delete')"),
    ("select('Motor M')", "enter('Name', 'Capper')"),
    ("select('Motor M')", "click('1 s')"),
    ("select('Motor M')", "all('[role=switch]')[0].click()"),
    ("", "click('Add Gauge')"),
    ("", "enter('Screen name', 'Boiler')"),
    ("", "click('Add a screen')"),
]

STEPS = """
const all = selector => [...document.querySelectorAll(selector)];
const control = name => all('button, [role=button]')
  .find(it => (it.ariaLabel ?? it.textContent) == name);
const click = name => control(name).click();
const select = name => { document.activeElement.blur(); control(name).focus(); };
const saved = () => JSON.stringify(localStorage);
const drawn = () => new Promise(done => requestAnimationFrame(() => setTimeout(done)));
const until = async holds => { while (!holds()) await drawn(); };

function enter(label, text) {
  const field = all('label').find(it => it.textContent == label).control;
  field.value = text;
  for (const type of ['input', 'change']) field.dispatchEvent(new Event(type, { bubbles: true }));
}

async function open_project(layout) {
  await until(() => control('Export'));
  const files = new DataTransfer(), [field] = all('input[type=file]');
  files.items.add(new File([JSON.stringify({ format: 'taktwerk-1', layout })], 'plant.json'));
  field.files = files.files;
  field.dispatchEvent(new Event('change', { bubbles: true }));
  await until(() => control('Replace'));
  return time(() => click('Replace'));
}

async function time(step) {
  await drawn();
  const before = saved(), start = performance.now();
  step();
  await until(() => saved() != before);
  await drawn();
  return performance.now() - start;
}
"""


class Tab:
    """Chromium reads DevTools commands from descriptor 3, and answers on 4."""

    def __init__(self, chromium, address):
        self.chromium, self.count, self.session = chromium, 0, {}
        target = self.call("Target.createTarget", url="about:blank")
        self.session = self.call("Target.attachToTarget", flatten=True, **target)
        self.call("Emulation.setFocusEmulationEnabled", enabled=True)
        self.call("Page.navigate", url=address)
        self.run(STEPS)

    def call(self, method, **params):
        self.count += 1
        command = dict(id=self.count, method=method, params=params, **self.session)
        self.chromium.stdin.write(json.dumps(command).encode() + b"\0")
        self.chromium.stdin.flush()
        while True:
            text = b"".join(iter(lambda: self.chromium.stdout.read(1) or b"\0", b"\0"))
            reply = json.loads(text or sys.exit(f"Chromium ended during {method}."))
            if reply.get("id") == self.count:
                return reply["result"]

    def run(self, script):
        reply = self.call("Runtime.evaluate", expression=script, awaitPromise=True)
        assert "exceptionDetails" not in reply, reply
        return reply["result"].get("value")


def best_times(tab, project, edits):
    print(f"opening took {tab.run(f'open_project({json.dumps(project)})'):.0f} ms")
    times = {}
    for selection, edit in edits * ROUNDS:
        tab.run("click('Open S0'); drawn()")
        tab.run(selection)
        for step in [edit, "click('Undo')", "click('Redo')", "click('Undo')"]:
            times.setdefault((selection, edit, step), []).append(tab.run(f"time(() => {step})"))
    return {step: min(taken) for step, taken in times.items()}


def count_slow_steps(tab, plant, edits):
    alone, among = (best_times(tab, plant(screen_count), edits) for screen_count in (1, 100))
    slow = [step for step in alone if among[step] > 2 * alone[step] + 100]
    for step in alone:
        verdict = "SLOW" if step in slow else "ok"
        print(f"{verdict:4} {alone[step]:5.0f} ms alone, {among[step]:5.0f} among 100:", *step)
    return len(slow)


def best_rename(tab, layout, section):
    tab.run(f"open_project({json.dumps(layout)})")
    tab.run("click('Panel'); drawn()")
    tab.run("select('Gauge Fill pressure'); drawn()")
    tab.run(f"click('{section}')")
    return min(tab.run(f"time(() => enter('Name', 'Pressure {n}'))") for n in range(3 * ROUNDS))


def count_slow_renames(tab):
    with open(SAMPLE, encoding="utf-8") as file:
        sample = json.load(file)["layout"]
    int16 = {"number": "int16"}
    tags = [dict(id=1000 + i, name=f"T{i}", address=2000 + i, type=int16) for i in range(2000)]
    slow = 0
    for section in ["Panel", "Tags"]:
        bare, tagged = (best_rename(tab, dict(sample, tags=it), section) for it in ([], tags))
        slow += tagged > bare + 100
        verdict = "SLOW" if tagged > bare + 100 else "ok"
        print(f"{verdict:4} {bare:5.0f} ms with no tags, {tagged:5.0f} with 2,000, on {section}")
    return slow


class Site(http.server.SimpleHTTPRequestHandler):
    def log_message(self, *_):
        pass


def main():
    site = functools.partial(Site, directory=os.environ["SITE"])
    server = http.server.ThreadingHTTPServer(("127.0.0.1", 0), site)
    threading.Thread(target=server.serve_forever, daemon=True).start()
    program = os.environ.get("CHROME") or os.environ.get("CHROME_PATH") or shutil.which("chromium")
    with tempfile.TemporaryDirectory(ignore_cleanup_errors=True) as profile:
        flags = ["--headless", "--no-sandbox", "--remote-debugging-pipe", "--window-size=1400,900"]
        chromium = subprocess.Popen(
            ["sh", "-c", 'exec "$@" 3<&0 4>&1 >/dev/null 2>&1', "sh", program, *flags,
             "--disable-background-networking", f"--user-data-dir={profile}"],
            stdin=subprocess.PIPE,
            stdout=subprocess.PIPE,
        )
        watchdog = threading.Timer(900, chromium.kill)
        watchdog.start()
        try:
            tab = Tab(chromium, f"http://127.0.0.1:{server.server_port}/")
            slow = count_slow_steps(tab, many_alarms, LAMP_EDITS)
            slow += count_slow_steps(tab, many_motors, OTHER_EDITS)
            slow += count_slow_renames(tab)
        finally:
            watchdog.cancel()
            chromium.terminate()
            chromium.wait()
    sys.exit(f"{slow} steps take too long among 100 screens or 2,000 tags." if slow else 0)


if __name__ == "__main__":
    main()
