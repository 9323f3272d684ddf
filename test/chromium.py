"""Serves the built site on the loopback address, and opens it in Chromium, for the scripts here.

This file has no #! line, so `stet test --scripts` doesn't take it for a script.
"""
import contextlib, http.server, os, pathlib, queue, shutil, signal, subprocess, sys, tempfile, threading

SITE = pathlib.Path(os.environ["SITE"])


@contextlib.contextmanager
def visit(pages, flags=()):
    """Opens / in a fresh Chromium, and yields a queue of the texts that the page posts back.

    `pages` has the HTML or JavaScript to serve at some paths, in place of the site's own files.
    """
    posts = queue.Queue()
    with _serving(pages, posts) as address, _browsing(address, flags):
        yield posts


@contextlib.contextmanager
def _serving(pages, posts):
    class Handler(http.server.SimpleHTTPRequestHandler):
        def __init__(self, *arguments):
            super().__init__(*arguments, directory=SITE)

        def do_GET(self):
            path = self.path.partition("?")[0]
            if path not in pages:
                return super().do_GET()
            self.answer("text/javascript" if path.endswith(".js") else "text/html", pages[path])

        def do_POST(self):
            text = self.rfile.read(int(self.headers["Content-Length"])).decode()
            # The answer goes first, since the browser may be killed as soon as the text is queued.
            self.answer("text/plain", "")
            posts.put(text)

        def answer(self, kind, text):
            self.send_response(200)
            self.send_header("Content-Type", f"{kind}; charset=utf-8")
            self.end_headers()
            self.wfile.write(text.encode())

        def log_message(self, *_):
            pass

    with http.server.ThreadingHTTPServer(("127.0.0.1", 0), Handler) as server:
        threading.Thread(target=server.serve_forever, daemon=True).start()
        try:
            yield f"http://127.0.0.1:{server.server_port}/"
        finally:
            server.shutdown()


@contextlib.contextmanager
def _browsing(address, flags):
    program = os.environ.get("CHROME_PATH") or shutil.which("chromium") or sys.exit("needs Chromium")
    with tempfile.TemporaryDirectory(ignore_cleanup_errors=True) as profile:
        usual = ["--headless", "--no-sandbox", "--remote-debugging-port=0", f"--user-data-dir={profile}"]
        browser = subprocess.Popen(
            [program, *usual, *flags, address],
            stdout=subprocess.DEVNULL,
            stderr=subprocess.DEVNULL,
            start_new_session=True,
        )
        try:
            yield
        finally:
            os.killpg(browser.pid, signal.SIGKILL)
            browser.wait()
