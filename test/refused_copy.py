#!/usr/bin/env python3
"""If the browser won't copy a result, the page gives its link instead."""
from browser import Browser, site_address

DEE = "?route=4242&from=Dee&beat=80-70-100-92-80-84-52&marks=827d-fb04-c3bf-ecd6-c784-914b-992e"
EVE = "?route=4242&from=Eve&beat=80-90-82-100-82-90-84&marks=0d67-9e68-2e83-b95f-2420-1c35-26be"

with Browser() as browser:
    tab = browser.open(DEE)
    tab.press("Start driving")
    tab.drive_home([330, 260, 310, 451, 280, 430, 400])
    tab.run("document.querySelector('.summary input').focus()")
    tab.send("Input.insertText", text="Eve")

    said = tab.share_with_copy_refused()
    wanted = f"This browser wouldn't copy it. The link is {site_address()}{EVE}"
    assert wanted in said.splitlines(), said
