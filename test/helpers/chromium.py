"""Runs Chromium, for the scripts in slow/."""
import html
import json
import pathlib
import re
import subprocess
import tempfile


def open_page(markup, option):
    with tempfile.TemporaryDirectory() as folder:
        page = pathlib.Path(folder, "chart.html")
        page.write_text(markup)
        command = ["chromium", "--headless", "--no-sandbox", option, page]
        return subprocess.run(command, capture_output=True, text=True, timeout=120).stdout


def print_to_pdf(markup):
    with tempfile.TemporaryDirectory() as folder:
        pdf = pathlib.Path(folder, "chart.pdf")
        open_page(markup, f"--print-to-pdf={pdf}")
        return pdf.read_bytes()


def measure(markup, script):
    """`script` runs at the end of the page's body, and replaces that with what it found, as JSON."""
    printed = open_page(markup.replace("</body>", script + "</body>"), "--dump-dom")
    return json.loads(html.unescape(re.search("<body>(.*)</body>", printed, re.DOTALL)[1]))
