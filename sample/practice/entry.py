"""Stands in for a census office's entry program. It knows nothing about the coach.

usage: python3 entry.py SECONDS, where SECONDS is how long its slow database takes to find a record.
"""
import csv
import curses
import sys
import time

FIELDS = ["Surname", "Street", "City", "ZIP", "Residents"]
WIDTH = 28
ENTER, ESCAPE, CTRL_U = "\n", "\x1b", "\x15"


def load():
    with open("households.csv", newline="") as file:
        return list(csv.DictReader(file))


def save(household):
    rows = [household if row["Number"] == household["Number"] else row for row in load()]
    with open("households.csv", "w", newline="") as file:
        writer = csv.DictWriter(file, ["Number"] + FIELDS)
        writer.writeheader()
        writer.writerows(rows)


def page(screen, title, message, keys):
    screen.erase()
    screen.addstr(0, 2, f"CENSUS ENTRY - {title}", curses.A_BOLD)
    screen.hline(1, 0, curses.ACS_HLINE, curses.COLS)
    screen.addstr(curses.LINES - 4, 2, message, curses.A_BOLD)
    screen.addstr(curses.LINES - 2, 2, keys)


def edited(text, key):
    if key in (curses.KEY_BACKSPACE, "\b", "\x7f"):
        return text[:-1]
    if key == CTRL_U:
        return ""
    if isinstance(key, str) and key.isprintable():
        return (text + key)[:WIDTH]
    return text


def ask(screen, title, label):
    text = ""
    while True:
        page(screen, title, "", "Enter Search   Esc Menu")
        screen.addstr(3, 4, f"{label}: [{text:{WIDTH}}]")
        screen.move(3, 7 + len(label) + len(text))
        key = screen.get_wch()
        if key == ESCAPE:
            return None
        if key == ENTER:
            screen.addstr(curses.LINES - 4, 2, "Searching...")
            screen.refresh()
            time.sleep(float(sys.argv[1]))
            return text.strip()
        text = edited(text, key)


def choose(screen, title, items, message=""):
    at = 0
    while True:
        page(screen, title, message, "Up/Down Move   Enter Choose   Esc Back")
        for row, item in enumerate(items):
            screen.addstr(3 + row, 4, f" {item} ", curses.A_REVERSE if row == at else 0)
        screen.move(3 + at, 3)
        key, message = screen.get_wch(), ""
        if key == ESCAPE:
            return None
        if key == ENTER:
            return at
        at = (at + {curses.KEY_DOWN: 1, curses.KEY_UP: -1}.get(key, 0)) % len(items)


def edit_household(screen, saved):
    form, at, message = dict(saved), 0, ""
    while True:
        keys = "Tab/Up/Down Move   Ctrl-U Clear field   F2 Save   Esc Menu"
        page(screen, f"HOUSEHOLD {form['Number']}", message, keys)
        for row, field in enumerate(FIELDS):
            screen.addstr(3 + row, 4, f"{field + ':':11}[{form[field]:{WIDTH}}]")
        screen.move(3 + at, 16 + len(form[FIELDS[at]]))
        key, message = screen.get_wch(), ""
        if key == ESCAPE:
            return "" if form == saved else f"Changes to {form['Number']} discarded."
        if key in ("\t", ENTER, curses.KEY_DOWN):
            at = (at + 1) % len(FIELDS)
        elif key in (curses.KEY_BTAB, curses.KEY_UP):
            at = (at - 1) % len(FIELDS)
        elif key != curses.KEY_F2:
            form[FIELDS[at]] = edited(form[FIELDS[at]], key)
        elif len(form["ZIP"]) != 5 or not form["ZIP"].isdigit():
            message = "E17 Invalid ZIP."
        else:
            save(form)
            saved, message = dict(form), f"Record {form['Number']} saved."


def find_by_number(screen):
    number = ask(screen, "FIND BY NUMBER", "Number")
    if number is None:
        return ""
    found = [row for row in load() if row["Number"] == number]
    return edit_household(screen, found[0]) if found else "E02 No such number."


def find_by_surname(screen):
    start = ask(screen, "FIND BY SURNAME", "Surname begins")
    if start is None:
        return ""
    found = [row for row in load() if row["Surname"].lower().startswith(start.lower())]
    if not found:
        return "E03 No such surname."
    items = [f"{row['Number']}  {row['Surname']}, {row['Street']}" for row in found]
    at = choose(screen, "MATCHES", items)
    return "" if at is None else edit_household(screen, found[at])


def main(screen):
    curses.set_escdelay(25)
    message = ""
    while True:
        at = choose(screen, "MAIN MENU", ["Find by number", "Find by surname", "Sign off"], message)
        if at == 2:
            return
        message = "" if at is None else [find_by_number, find_by_surname][at](screen)


curses.wrapper(main)
print("Signed off.")
