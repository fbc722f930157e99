"""Drives the built site in Chromium, for the scripts beside this file."""
import http.server, json, os, queue, shutil, subprocess, sys, tempfile, threading

# This page has the site in a frame, and sends back its export and how long each step took.
DRIVER = """<!doctype html><meta charset="utf-8"><iframe src="/" width="1400" height="900"></iframe><script type="module">
const frame = document.querySelector("iframe"), times = {}
const pause = () => new Promise(done => setTimeout(done, 0))
const button = text => [...frame.contentDocument.querySelectorAll("button")].find(it => it.textContent == text)
async function timed(name, step) {
  const start = performance.now()
  await step()
  await pause()
  frame.contentDocument.body.offsetHeight
  times[name] = Math.round(performance.now() - start)
}
function enter(table, text) {
  const field = frame.contentDocument.getElementById(`table-${table}`)
  field.value = text
  field.dispatchEvent(new Event("input", { bubbles: true }))
}
function choose(label, text) {
  const field = [...frame.contentDocument.querySelectorAll("label")].find(it => it.textContent.startsWith(label)).control
  field.value = [...field.options].find(it => it.text == text).value
  field.dispatchEvent(new Event("change", { bubbles: true }))
}
const tables = await (await fetch("/tables")).json()
while (!frame.contentDocument.getElementById("table-rocks")) { button("Paste your own")?.click(); await pause() }
const file = new Promise(done => frame.contentWindow.URL.createObjectURL = blob => (done(blob.text()), "data:,"))
const seen = {}
STEPS
fetch("/result", { method: "POST", body: JSON.stringify({ times, seen, exported: await file }) })
</script>"""

KEEP_WHOLE = 'choose("Samples", "Keep them whole")\n'


class Handler(http.server.SimpleHTTPRequestHandler):
    def __init__(self, *arguments):
        super().__init__(*arguments, directory=os.environ["SITE"])

    def do_GET(self):
        if self.path == "/driver":
            self.reply(self.server.driver)
        elif self.path == "/tables":
            self.reply(json.dumps(self.server.tables))
        else:
            super().do_GET()

    def do_POST(self):
        answer = json.loads(self.rfile.read(int(self.headers["Content-Length"])))
        self.reply("")
        self.server.answers.put(answer)

    def reply(self, text):
        self.send_response(200)
        self.send_header("Content-Type", "text/html; charset=utf-8")
        self.end_headers()
        self.wfile.write(text.encode())

    def log_message(self, *_):
        pass


def run(steps, tables):
    """Runs the steps, which are JavaScript and have to export a file, on a page with empty tables."""
    chromium = os.environ.get("CHROME_PATH") or shutil.which("chromium")
    if not chromium:
        with open(os.environ["SKIP_FILE"], "w") as skip:
            skip.write("Chromium isn't installed.")
        sys.exit()
    server = http.server.ThreadingHTTPServer(("127.0.0.1", 0), Handler)
    server.driver, server.tables, server.answers = DRIVER.replace("STEPS", steps), tables, queue.Queue()
    threading.Thread(target=server.serve_forever, daemon=True).start()
    with tempfile.TemporaryDirectory(ignore_cleanup_errors=True) as profile:
        # It only ever loads this site, and Chromium's sandbox can't start in most containers.
        flags = ["--headless", "--no-sandbox", "--disable-background-networking", f"--user-data-dir={profile}"]
        address = f"http://127.0.0.1:{server.server_port}/driver"
        browser = subprocess.Popen([chromium, *flags, address], stderr=subprocess.DEVNULL)
        try:
            answer = server.answers.get(timeout=120)
        finally:
            browser.terminate()
            browser.wait()
    print("Milliseconds to", answer["times"])
    return answer
