#!/usr/bin/env python3
"""Prints a long settings file to a PDF, in Chromium, and checks that none of it is missing.

A page test has no paper, so it can't do this."""
import base64, json, re, sys, zlib

import chromium


def check_printout(browser, address):
    """Counts the pages that aren't blank, with each tab selected. None holds 100 lines."""
    saved = dict(span=dict(have=0, want=3), text="threads = 8\n" + "# A comment\n" * 3000)
    browser.open(address + "#guide")
    browser.run(f"localStorage.setItem('interview', {json.dumps(json.dumps(saved))})")
    browser.call("Page.reload")
    browser.wait_for(lambda it: it.get("method") == "Page.loadEventFired")
    counts = []
    for tab in range(2):
        browser.run(f"""(async () => {{
          const painted = () => new Promise(done => requestAnimationFrame(() => setTimeout(done)))
          for (let i = 0; i < 1000 && !document.querySelector("[role=tab]"); i++) await painted()
          document.querySelectorAll("[role=tab]")[{tab}].click()
          await painted()
        }})()""")
        paper = base64.b64decode(browser.call("Page.printToPDF")["data"])
        streams = re.findall(rb"/FlateDecode[^>]*>> stream\n(.*?)\nendstream", paper, re.S)
        counts.append(sum(b"> Tj" in zlib.decompress(it) for it in streams))
    print("pages", counts)
    if counts[0] != counts[1] or counts[0] < 30:
        sys.exit("The printout lacks some of her new file.")


if __name__ == "__main__":
    chromium.visit_site(check_printout)
