#!/usr/bin/env python3
"""Estimates are always drawn differently from reported counts, whatever the style sheets say.

This looks at the sample's latest morning, whose newest day has an estimate, in light and in dark.
Then it marks Sundays as closed, and checks that their shading looks like neither.
"""
import collections
import os
import sys

sys.dont_write_bytecode = True
from support.chromium import open_site

NEWEST_DAY = "#chart .day:nth-last-child(1 of .day)"
REPORTED_SHAPES = ":is(.ink-firm, .ink-incomplete) rect"


def is_solid(pixels):
    """Nearly all of it is one color. A grid line or the average may cross it."""
    return max(collections.Counter(pixels).values()) >= 0.85 * len(pixels)


def check_hatching(tab, place, estimate, reported):
    hatching, bar = tab.pixels(estimate), tab.pixels(reported)
    if is_solid(hatching):
        yield f"an estimate isn't hatched in {place}"
    if not is_solid(bar):
        yield f"a reported count isn't solid in {place}"
    if max(set(bar), key=bar.count) in hatching:
        yield f"an estimate has the color of a reported count in {place}"


def check_chart(tab):
    # The likely range runs down the middle of an estimate, where it would pass for hatching.
    tab.run("day => { document.querySelector(`${day} .ink-range`).style.opacity = 0 }", NEWEST_DAY)
    yield from check_hatching(tab, "the chart", f"{NEWEST_DAY} .ink-estimate", f"{NEWEST_DAY} .ink-incomplete")
    if any("#hatching" not in fill for [fill] in tab.styles(".ink-estimate rect", "fill")):
        yield "an estimate isn't filled with hatching in the chart or its legend"
    if any("none" in line for line in tab.styles(".ink-estimate rect, .ink-range line", "stroke", "stroke-dasharray")):
        yield "an estimate or its range has no dashed line in the chart or its legend"
    if any("url" in fill or stroke != "none" for fill, stroke in tab.styles(REPORTED_SHAPES, "fill", "stroke")):
        yield "a reported count is hatched or outlined in the chart or its legend"


def check_panels(tab):
    for panel in ["#versions", "#record"]:
        row = f"{panel} li:has(.hatched)"
        yield from check_hatching(tab, panel, f"{row} .hatched", f"{row} .solid")
    if any(border != ["dashed"] for border in tab.styles(".hatched", "border-top-style")):
        yield "an estimate has no dashed border in a panel"


def check_text(tab):
    for place, reported in [
        ("#days", "#days tbody tr > :nth-child(2)"),
        ("#versions", "#versions .figure"),
        ("#record", "#record .figure strong"),
    ]:
        counts = tab.styles(reported, "color", "font-style")
        estimates = tab.styles(f"{place} .estimated", "color", "font-style")
        if any(style != "italic" for _, style in estimates) or any(style != "normal" for _, style in counts):
            yield f"italics don't set estimates apart in {place}"
        if {color for color, _ in estimates} & {color for color, _ in counts}:
            yield f"color doesn't set estimates apart in {place}"


def check_shading(tab):
    if any("url" in fill or stroke != "none" for fill, stroke in tab.styles(".shading", "fill", "stroke")):
        yield "a closed date is hatched or outlined in the chart or its legend"
    if len({fill for [fill] in tab.styles(".shading", "fill")}) != 1:
        yield "the legend doesn't have the chart's shading"

    # The legend's shapes stand on bare paper, and so does the corner of the average's.
    wash, bar, paper = (
        tab.pixels(shape)[0] for shape in [".legend .shading", ".legend .ink-incomplete", ".legend svg:has(.level)"]
    )
    if not 20 <= contrast(wash, paper) <= contrast(bar, paper) / 3:
        yield "the shading can't be seen, or is nearly as strong as a reported count"


def contrast(one, other):
    return sum(abs((one >> shift & 255) - (other >> shift & 255)) for shift in [0, 8, 16])


def click(tab, selector, text):
    tab.wait_for(selector)
    tab.run(
        "(selector, text) => [...document.querySelectorAll(selector)].find(it => it.textContent.includes(text)).click()",
        selector,
        text,
    )


def faults_in(tab, checks):
    for scheme in ["light", "dark"]:
        tab.call("Emulation.setEmulatedMedia", features=[{"name": "prefers-color-scheme", "value": scheme}])
        for check in checks:
            yield from (f"In {scheme} mode, {fault}." for fault in check(tab))


with open_site(os.environ["SITE"]) as tab:
    tab.wait_for(NEWEST_DAY)
    tab.run("day => document.querySelector(day).dispatchEvent(new MouseEvent('click', { bubbles: true }))", NEWEST_DAY)
    tab.wait_for(f"{NEWEST_DAY}.followed")
    faults = list(faults_in(tab, [check_chart, check_panels, check_text]))

    click(tab, ".masthead button", "Logs")
    click(tab, "[role=menuitem]", "Closed days")
    click(tab, "dialog label", "Sunday")
    click(tab, "dialog button", "Save")
    tab.wait_for("body:not(:has(dialog)) .shading")
    faults += faults_in(tab, [check_shading])

if faults:
    sys.exit("\n".join(faults))
