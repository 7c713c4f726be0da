"""Asks Chromium where it draws each character of a poster."""
import html
import json
import os
import re
import shutil
import subprocess
import sys
import tempfile
import unicodedata
from pathlib import Path

MEASURE = """<script>
document.body.textContent = JSON.stringify([...document.querySelectorAll("text")].map(row => [
  row.textContent,
  Array.from({length: row.getNumberOfChars()}, (_, i) => row.getExtentOfChar(i)).map(box => box.x + box.width / 2),
]))
</script>"""


def visible(text):
    return "".join(char for char in text if unicodedata.category(char) != "Cf")


def drawn_rows(svg):
    """Returns each row as it's spelt, and as it's seen from left to right."""
    chromium = shutil.which("chromium") or shutil.which("chromium-browser")
    if not chromium:
        Path(os.environ["SKIP_FILE"]).write_text("Chromium isn't installed")
        sys.exit()

    with tempfile.TemporaryDirectory() as folder:
        page = Path(folder, "page.html")
        page.write_text(f"<meta charset=utf-8><body>{svg.decode()}{MEASURE}", encoding="utf-8")
        command = [chromium, "--headless", "--no-sandbox", f"--user-data-dir={folder}/profile", "--dump-dom", page.as_uri()]
        dumped = subprocess.run(command, check=True, capture_output=True, timeout=120).stdout.decode()

    rows = json.loads(html.unescape(re.search("<body>(.*)</body>", dumped, re.S).group(1)))
    return [
        (visible(text), visible("".join(char for _, char in sorted(zip(middles, text, strict=True)))))
        for text, middles in rows
    ]
