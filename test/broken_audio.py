#!/usr/bin/env python3
"""Wins the first mobile on the built site, in a Chromium whose Web Audio throws.

A page test can't make the browser's own calls fail, so this serves the site with a script that does.
"""
import json, sys

import chromium

# The call that throws, and how many times it works first. Between them, they break each kind of call
# and each part of a game. Its notes are a toss, two for a catch, the same again, and then the tune.
FAULTS = [
    ("AudioContext", 0),
    ("OscillatorNode", 1),
    ("GainNode", 3),
    ("AudioParam.setValueAtTime", 4),
    ("AudioParam.exponentialRampToValueAtTime", 6),
    ("AudioNode.connect", 1),
    ("AudioScheduledSourceNode.start", 5),
    ("AudioScheduledSourceNode.stop", 9),
]

DRIVER = """
const [name, successes] = FAULTS[Number(location.search.slice(1))]
let calls = 0
const fail = () => { if (calls++ >= successes) throw new DOMException("no audio", "NotSupportedError") }
const [type, method] = name.split(".")
const [owner, key] = method ? [window[type].prototype, method] : [window, type]
owner[key] = new Proxy(owner[key], {
  apply: (...call) => (fail(), Reflect.apply(...call)),
  construct: (target, values) => (fail(), new target(...values)),
})
localStorage.clear()

async function until(find) {
  for (let tries = 0; tries < 400 && !find(); tries++) await new Promise(go => setTimeout(go, 50))
  const seen = () => JSON.stringify({ page: document.body.innerText, stored: localStorage })
  return find() || Promise.reject(`it never came to ${find}, and ended on ${seen()}`)
}

const button = label => [...document.querySelectorAll("button")].find(it => it.innerText.trim() == label)

async function play() {
  (await until(() => button("Play"))).click()
  for (const caught of [1, 2]) {
    (await until(() => button("Hint"))).click();
    (await until(() => button("Throw"))).click()
    await until(() => document.querySelectorAll(".cup .weight").length == caught)
  }
  await until(() => button("Next mobile"))
  if (calls <= successes) return "the fault was never met"
  if (document.body.innerText.includes("went wrong")) return "the page reported an error"
  return localStorage.progress
}

play().catch(String).then(async outcome => {
  await fetch("/outcome", { method: "POST", body: outcome })
  const next = Number(location.search.slice(1)) + 1
  if (next < FAULTS.length) location.search = next
})
"""

page = (chromium.SITE / "index.html").read_text(encoding="utf-8")
pages = {
    "/": page.replace("<title>", '<script src="/driver.js"></script><title>'),
    "/driver.js": f"const FAULTS = {json.dumps(FAULTS)}\n{DRIVER}",
}

with chromium.visit(pages) as outcomes:
    results = [(fault, outcomes.get(timeout=90)) for fault in FAULTS]

failures = [(fault, outcome) for fault, outcome in results if outcome != '{"stars":{"First Pair":2}}']
for (name, successes), outcome in failures:
    print(f"when {name} throws after {successes} calls: {outcome}")
sys.exit(1 if failures else 0)
