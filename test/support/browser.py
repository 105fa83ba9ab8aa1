"""Asks Chromium how text is really drawn."""
import html
import json
import os
import re
import shutil
import subprocess
import sys
import tempfile

FONTS = "Helvetica, Arial, 'Liberation Sans', sans-serif"


def skip_unless_installed():
    """Other fonts have other widths, so these are needed too."""
    fonts = shutil.which("fc-list") and subprocess.run(["fc-list"], capture_output=True, text=True).stdout
    if not (shutil.which("chromium") and fonts and "Liberation Sans" in fonts and "DejaVu Sans" in fonts):
        with open(os.environ["SKIP_FILE"], "w") as file:
            file.write("it needs Chromium, Liberation Sans and DejaVu Sans")
        sys.exit(0)


def evaluate(body, expression):
    """Returns what some JavaScript makes of a page with this body."""
    with tempfile.TemporaryDirectory() as folder:
        with open(f"{folder}/page.html", "w", encoding="utf-8") as file:
            file.write(f"<meta charset=utf-8><body>{body}<script>"
                       f"document.body.textContent = JSON.stringify({expression})</script>")
        # As root, Chromium only starts without its sandbox. It's shown nothing but this page.
        options = ["--no-sandbox"] if os.geteuid() == 0 else []
        command = ["chromium", "--headless", "--disable-background-networking", *options,
                   f"--user-data-dir={folder}/profile", "--dump-dom", f"{folder}/page.html"]
        page = subprocess.run(command, check=True, capture_output=True, timeout=120).stdout.decode()
    return json.loads(html.unescape(re.search("<body>(.*)</body>", page, re.DOTALL)[1]))


def orders_in(svgs):
    """For each text of these pictures, the offsets of its characters from left to right."""
    keep_spaces = "<style>text { white-space: pre }</style>"  # Or else the offsets would shift.
    return evaluate(keep_spaces + "".join(svgs), """[...document.querySelectorAll('text')].map(text => {
        const middles = [...text.textContent].map((_, at) => text.getExtentOfChar(at))
            .map(box => box.x + box.width / 2)
        return [...middles.keys()].sort((one, other) => middles[one] - middles[other])
    })""")


def widths_of(words, font_size, weight="bold"):
    texts = "".join(f"<text>{html.escape(word)}</text>" for word in words)
    svg = f'<svg font-family="{FONTS}" font-size="{font_size}" font-weight="{weight}">{texts}</svg>'
    return evaluate(svg, "[...document.querySelectorAll('text')].map(text => text.getComputedTextLength())")
