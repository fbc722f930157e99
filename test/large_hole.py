#!/usr/bin/env python3
"""Pastes a 1,500 m hole with 30 elements into the built site, and checks the exported file."""
import csv, http.server, io, json, os, queue, shutil, subprocess, sys, tempfile, threading
from fractions import Fraction

SAMPLES, ELEMENTS = 1500, 30

# This page drives the site in a frame, and sends back its export and how long each step took.
DRIVER = """<!doctype html><iframe src="/" width="1400" height="900"></iframe><script type="module">
const frame = document.querySelector("iframe"), times = {}
const pause = () => new Promise(done => setTimeout(done, 0))
const button = text => [...frame.contentDocument.querySelectorAll("button")].find(it => it.textContent == text)
async function timed(name, step) {
  const start = performance.now()
  step()
  await pause()
  frame.contentDocument.body.offsetHeight
  times[name] = Math.round(performance.now() - start)
}
function enter(table, text) {
  const field = frame.contentDocument.getElementById(`table-${table}`)
  field.value = text
  field.dispatchEvent(new Event("input", { bubbles: true }))
}
const tables = await (await fetch("/tables")).json()
while (!frame.contentDocument.getElementById("table-rocks")) { button("Paste your own")?.click(); await pause() }
await timed("paste the rocks", () => enter("rocks", tables.rocks))
await timed("paste the assays", () => enter("assays", tables.assays))
await timed("edit the assays", () => enter("assays", tables.assays + "\\n"))
await timed("edit the survey", () => enter("survey", "Depth,Azimuth,Dip\\n0,90,-60"))
await timed("show the strips", () => button("Strips").click())
await timed("show the whole hole", () => button("Whole hole").click())
const file = new Promise(done => frame.contentWindow.URL.createObjectURL = blob => (done(blob), "data:,"))
await timed("export", () => button("Export CSV").click())
fetch("/result", { method: "POST", body: JSON.stringify({ times, exported: await (await file).text() }) })
</script>"""


def result(sample, element):
    return "NS" if (sample + element) % 41 == 0 else f"{(sample * sample + element) % 17}.{sample % 97}"


def tables():
    rocks = ["From\tTo\tRock"] + [f"{i * 5}.3\t{i * 5 + 5}.3\tR{i * 7 % 12}" for i in range(SAMPLES // 5)]
    assays = ["From\tTo\t" + "\t".join(f"E{e}_ppm" for e in range(ELEMENTS))]
    for i in range(SAMPLES):
        assays.append(f"{i}\t{i + 1}\t" + "\t".join(result(i, e) for e in range(ELEMENTS)))
    return {"rocks": "\n".join(rocks), "assays": "\n".join(assays)}


def check_grade(row, top, base, element):
    name, sampled, metal = f"E{element}_ppm", 0, 0
    for sample in range(top // 1000, min(base // 1000 + 1, SAMPLES)):
        if result(sample, element) != "NS":
            length = min(base, sample * 1000 + 1000) - max(top, sample * 1000)
            sampled += length
            metal += Fraction(result(sample, element)) * length
    assert Fraction(row[f"{name}_sampled_m"]) * 1000 == sampled, (name, top)
    if sampled == 0:
        assert row[name] == "", (name, top)
    else:
        assert abs(Fraction(row[name]) - metal / sampled) <= Fraction("0.000005"), (name, top)


def check(exported):
    rows = list(csv.DictReader(io.StringIO(exported)))
    assert sum(Fraction(row["Length"]) for row in rows) == SAMPLES + Fraction("0.3")
    # Every 5 m rock is cut in three, below 0.3 m that has samples and no rock.
    cuts = [300 + 5000 * rock + part for rock in range(SAMPLES // 5) for part in (0, 1667, 3334)]
    depths = [0] + cuts + [SAMPLES * 1000 + 300]
    spans = [(Fraction(row["From"]) * 1000, Fraction(row["To"]) * 1000) for row in rows]
    assert spans == list(zip(depths, depths[1:]))
    rocks = [f"R{rock * 7 % 12}" for rock in range(SAMPLES // 5) for _ in range(3)]
    assert [row["Rock"] for row in rows] == ["Not logged"] + rocks
    for element in range(ELEMENTS):
        for row, top, base in zip(rows, depths, depths[1:]):
            check_grade(row, top, base, element)
        name = f"E{element}_ppm"
        grades = [Fraction(result(i, element)) for i in range(SAMPLES) if result(i, element) != "NS"]
        graded = [(Fraction(row[name]), Fraction(row[f"{name}_sampled_m"])) for row in rows if row[name]]
        assert sum(length for _, length in graded) == len(grades), name
        metal = sum(grade * length for grade, length in graded)
        assert abs(metal - sum(grades)) <= len(grades) * Fraction("0.000005"), name


answers = queue.Queue()


class Handler(http.server.SimpleHTTPRequestHandler):
    def __init__(self, *arguments):
        super().__init__(*arguments, directory=os.environ["SITE"])

    def do_GET(self):
        if self.path == "/driver":
            self.reply(DRIVER)
        elif self.path == "/tables":
            self.reply(json.dumps(tables()))
        else:
            super().do_GET()

    def do_POST(self):
        answer = json.loads(self.rfile.read(int(self.headers["Content-Length"])))
        self.reply("")
        answers.put(answer)

    def reply(self, text):
        self.send_response(200)
        self.send_header("Content-Type", "text/html; charset=utf-8")
        self.end_headers()
        self.wfile.write(text.encode())

    def log_message(self, *_):
        pass


def run(chromium):
    server = http.server.ThreadingHTTPServer(("127.0.0.1", 0), Handler)
    threading.Thread(target=server.serve_forever, daemon=True).start()
    with tempfile.TemporaryDirectory(ignore_cleanup_errors=True) as profile:
        # It only ever loads this site, and Chromium's sandbox can't start in most containers.
        flags = ["--headless", "--no-sandbox", "--disable-background-networking", f"--user-data-dir={profile}"]
        address = f"http://127.0.0.1:{server.server_port}/driver"
        browser = subprocess.Popen([chromium, *flags, address], stderr=subprocess.DEVNULL)
        try:
            return answers.get(timeout=120)
        finally:
            browser.terminate()
            browser.wait()


if __name__ == "__main__":
    chromium = os.environ.get("CHROME_PATH") or shutil.which("chromium")
    if not chromium:
        with open(os.environ["SKIP_FILE"], "w") as skip:
            skip.write("Chromium isn't installed.")
        sys.exit()
    answer = run(chromium)
    print("Milliseconds to", answer["times"])
    check(answer["exported"])
