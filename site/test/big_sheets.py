#!/usr/bin/env python3
"""Puts sheets of 12,000 rows, in several shapes, through the built page, corrects one of the
versions that they log, and prints the times."""
import json, sys, time

sys.dont_write_bytecode = True
from harness import SCREEN, Tab, button, run

CODES = [f"S_{number:04}" for number in range(1500)]
USUAL = [
    f"{code},{version},1001,1064,{'final' if version == 8 else 'retake'}"
    for version in range(1, 9) for code in CODES]

# Each has its name, its rows, what the page then says, and whether it can be applied.
SHEETS = [
    ("eight versions of each shot", USUAL, "changes 1,500 shots", True),
    ("the same again", USUAL, "already has all of this sheet", False),
    ("final in every row", [it.replace("retake", "final") for it in USUAL], "10,500 versions stay", False),
    ("other frames in every row", [it.replace("1064", "1065") for it in USUAL], "12,000 lines", False),
    ("short versions of two shots",
        [f"S_000{n % 2},{9999 - n // 2},1020,1064" for n in range(12000)], "changes 2 shots", True),
    ("a new shot and artist in every row",
        [f"N_{n},1,1001,1064,,Artist {n}" for n in range(12000)], "Adds 12,000 artists", True),
]


def paste(tab, text):
    tab.wait_for("""document.querySelector("textarea")""")
    tab.run(f"""{{
        const field = document.querySelector("textarea")
        field.value = {json.dumps(text)}
        field.dispatchEvent(new InputEvent("input", {{bubbles: true, inputType: "insertFromPaste"}}))
    }}""")


def correct(tab, version, number):
    tab.click(f"Correct {version}")
    tab.wait_for(button("Save"))
    tab.run(f"""{{
        const field = document.querySelector("dialog form input")
        field.value = "{number}"
        field.dispatchEvent(new InputEvent("input", {{bubbles: true}}))
    }}""")
    tab.click("Save")


def seconds_until(tab, words, step):
    start = time.monotonic()
    step()
    tab.wait_for(f"{SCREEN}.includes({json.dumps(words)})")
    return f"{time.monotonic() - start:.1f} s"


def try_page(browser):
    tab = Tab(browser, "/edit")
    paste(tab, "\n".join(f"{code} 1009 1056" for code in CODES))
    seconds_until(tab, "Work to do", lambda: tab.click("Apply Week 14"))
    for name, rows, words, can_apply in SHEETS:
        tab.run("""document.querySelector("a[href='/deliveries']").click()""")
        text = "\n".join(["Shot,Version,In,Out,Status,Artist", *rows])
        print(f"{name}: shown in", seconds_until(tab, words, lambda: paste(tab, text)))
        assert tab.run(f"Boolean({button('Apply the sheet')})") == can_apply
        if can_apply:
            print("  applied in", seconds_until(tab, "Work to do", lambda: tab.click("Apply the sheet")))

    reopened = Tab(browser, "/")
    reopened.wait_for("""document.querySelector(".tally dd")?.textContent == "1505" """)

    # The second of these has 6,008 versions.
    for code in "S_0007", "S_0000":
        panel = Tab(browser, f"/?shot={code}")
        panel.wait_for(button("Correct v001"))
        words = "v001 (1001–1064) corrected to v3000 (1001–1064)."
        print(f"{code}: corrected in", seconds_until(panel, words, lambda: correct(panel, "v001", 3000)))


if __name__ == "__main__":
    run(try_page)
