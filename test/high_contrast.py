#!/usr/bin/env python3
"""Looks at the page's pixels with the system's high contrast colors on, both light and dark."""
import sys

sys.dont_write_bytecode = True
import chromium

ROWS = ["Use", "Shortage", "New arrivals", "Closing stock", "Orders"]
LATE_WHEELS = [
    ["", "0 0 0 0 5 0 10 25", "0 0 0 0 10 0 10 30", "20 20 0 10 5 5 0 5", "0 0 0 10 0 10 30 0"],
    ["0 0 0 20 0 20 60 0", "0 0 0 0 0 10 55 0", "0 0 0 0 0 15 60 0", "15 15 15 10 10 5 5 5", "0 0 0 0 0 15 60 0"],
    ["0 0 0 20 0 65 240 0", "0 0 0 0 0 0 155 0", "0 0 0 0 0 0 180 0", "110 110 110 150 150 85 25 25", "0 0 0 0 0 180 0 0"],
]

# What the page shows only by how an element looks, with a script that turns each off and on.
STATES = {
    f".{name}": f"it.classList.toggle('{name}')"
    for name in ["changed", "earned", "current", "selected", "source"]
} | {
    ".lit:not([aria-pressed=true])": "it.classList.toggle('lit')",
    "[aria-pressed=true]": "it.ariaPressed = it.ariaPressed != 'true'",
}
states_met = set()
faults = []


def expect(is_so, fault):
    if not is_so:
        faults.append(fault)


def plan(tab, sheets):
    for sheet in sheets:
        for row, figures in zip(ROWS, sheet):
            for week, figure in enumerate(figures.split(), 1):
                if figure != "0":
                    tab.type(f"{row}, week {week}", figure)
        tab.click("#check")
        tab.click("#next")


def contrasts(first, second):
    """Whether two luminances are 3 to 1 apart, which is the least that WCAG allows for a shape."""
    return max(first, second) + 0.05 >= 3 * (min(first, second) + 0.05)


def ink(tab, *box):
    """Returns which pixels of a box stand out from the page's background."""
    [[paper]] = tab.picture(0, 0, 1, 1)
    return [[contrasts(pixel, paper) for pixel in row] for row in tab.picture(*box)]


def middle_of(tab, week):
    left, _, right, _ = tab.box(f".weeks .in-week:nth-child({week})")
    return (left + right) // 2


def can_be_followed(tab, arrow, start, end):
    """Whether an arrow has a flat end at one x, a head at another, and no break between."""
    _, top, _, bottom = tab.box(arrow)
    columns = list(zip(*ink(tab, start, top, end, bottom)))

    def span(column):
        inked = [y for y, is_inked in enumerate(column) if is_inked]
        return inked[-1] - inked[0] + 1 if inked else 0

    full = 0.9 * (bottom - top)
    return (
        max(sum(column) for column in columns[:2]) >= full
        and all(span(column) >= full for column in columns[2:-12])
        and span(columns[-8]) > span(columns[-4]) > 0
    )


def weight(tab, arrow):
    """Returns how much of an arrow's height is inked, just inside its start."""
    left, top, _, bottom = tab.box(arrow)
    return sum(row[0] for row in ink(tab, left + 6, top, left + 7, bottom)) / (bottom - top)


def check_late_wheels(tab, where):
    _, top, _, _ = tab.box(".system .track")
    [row] = ink(tab, middle_of(tab, 1) - 2, top + 2, middle_of(tab, 8) + 2, top + 3)
    lines = sum(is_inked and not before for before, is_inked in zip(row, row[1:]))
    expect(lines == 8, f"{where}: {lines} of the weeks' lines show")

    for order, end in [("15 wheels", 8), ("180 bolts", 7)]:
        arrow = f'[aria-label="You ordered {order} in week 6"]'
        is_seen = can_be_followed(tab, arrow, middle_of(tab, 6), middle_of(tab, end))
        expect(is_seen, f"{where}: her {order} have no arrow")

    def weights(*orders):
        return [weight(tab, f'[aria-label="Why order {order}?"]') for order in orders]

    [picked] = weights("120 bolts in week 4")
    leading = weights("60 wheels in week 5", "30 bicycles in week 7")
    others = weights(
        "10 bicycles in week 4", "10 bicycles in week 6", "15 wheels in week 4", "60 bolts in week 6"
    )
    expect(max(leading) + 0.2 < picked, f"{where}: the picked arrow looks like those that lead to it")
    expect(max(others) + 0.2 < min(leading), f"{where}: those that lead to it look like the rest")

    def is_filled(row, dot):
        left, top, right, bottom = tab.box(f".skills li:nth-child({row}) i:nth-child({dot})")
        x, y = (left + right) // 2, (top + bottom) // 2
        return ink(tab, x, y, x + 1, y + 1)[0][0]

    runs = [sum(is_filled(row, dot) for dot in (1, 2, 3)) for row in range(1, 6)]
    expect(runs == [2, 3, 3, 3, 1], f"{where}: the dots read as {runs}")


def each_match(tab, selector):
    """Yields a selector and a name for each match in turn."""
    matches = f"document.querySelectorAll('{selector}')"
    for at in range(tab.run(f"{matches}.length")):
        tab.run(f"{matches}[{at}].dataset.tested = ''")
        yield "[data-tested]", f"{selector} number {at + 1}"
        tab.on("[data-tested]", "delete it.dataset.tested")


def check_everything(tab, where):
    """Every arrow can be followed, and taking any state off any element changes how it looks."""
    for arrow, name in each_match(tab, ".arrow"):
        left, _, right, _ = tab.box(arrow)
        expect(can_be_followed(tab, arrow, left, right), f"{where}: can't follow {name}")

    for state, toggle in STATES.items():
        for element, name in each_match(tab, state):
            states_met.add(state)
            left, top, right, bottom = tab.box(element)
            pictures = []
            for _ in range(2):
                pictures.append(sum(tab.picture(left - 2, top - 2, right + 2, bottom + 2), []))
                tab.on(element, toggle)
            share = sum(map(contrasts, *pictures)) / len(pictures[0])
            expect(share >= 0.03, f"{where}: {name} looks no different")


def main():
    with chromium.open_site() as tab:
        tab.resize(1280)
        tab.visit()
        plan(tab, LATE_WHEELS)
        for scheme in ["light", "dark"]:
            tab.set_high_contrast(scheme)
            check_late_wheels(tab, scheme)

        for scheme, width in [("light", 320), ("dark", 1280)]:
            tab.set_high_contrast(scheme)
            tab.resize(width)
            with open("site/src/golden/level_1_mastered.json") as saved:
                tab.visit(saved.read())
            check_everything(tab, f"{scheme}, a robot")
            tab.click(".choices .outlined")
            plan(tab, [["", "5"]] * 3)
            check_everything(tab, f"{scheme}, level 2")
            tab.type("Customers, week 4", "1")
            tab.type("Customers, week 8", "31")
            check_everything(tab, f"{scheme}, another demand")
            tab.click("[role=tab]:nth-child(2)")
            check_everything(tab, f"{scheme}, a sheet")

    expect(states_met == set(STATES), f"never met {set(STATES) - states_met}")
    sys.exit("\n".join(faults) or None)


if __name__ == "__main__":
    main()
