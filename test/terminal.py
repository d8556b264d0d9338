#!/usr/bin/env python3
# Runs the built program, $PROGRAM, at a real terminal, with its cards sent somewhere else. The
# simulated terminal has no second program that writes to it.
import os
import pty
import select
import subprocess

with open("courses.csv", "w") as file:
    file.write(
        "course,tee,rating,slope,par,stroke indexes\n"
        "Heatherdown Links,White,72.4,131,72,7 3 15 1 11 17 5 13 9 8 16 2 12 6 18 4 14 10\n"
    )

COMMAND = '"$PROGRAM" courses.csv'
MATCH = [
    ("quit):", "singles"),
    ("Player 1:", "Ann"),
    ("for Ann:", "14.0"),
    ("Player 2:", "Bob"),
    ("for Bob:", "10.0"),
    ("Course:", "heath"),
    ("Tee at Heatherdown Links:", "white"),
]
ANSWERS = "".join(answer + "\n" for _, answer in MATCH).encode()
CARD = subprocess.run(COMMAND, shell=True, input=ANSWERS, capture_output=True, check=True).stdout


class Terminal:
    def __init__(self, command):
        self.shown = b""
        self.pid, self.fd = pty.fork()
        if self.pid == 0:
            os.execve("/bin/sh", ["sh", "-c", command], {**os.environ, "TERM": "xterm"})

    def wait_for(self, text, start):
        while text.encode() not in self.shown[start:]:
            assert select.select([self.fd], [], [], 30)[0], f"no {text!r} in {self.shown!r}"
            self.shown += os.read(self.fd, 65536)

    # Answers each question once it's asked. Returns where the last answer's output starts.
    def answer(self, questions):
        start = 0
        for question, keys in questions:
            self.wait_for(question, start)
            start = len(self.shown)
            os.write(self.fd, f"{keys}\r".encode())
        return start

    def quit(self, keys=b"quit\r"):
        os.write(self.fd, keys)
        assert os.waitpid(self.pid, 0)[1] == 0
        os.close(self.fd)


def expect_card_on_screen(command):
    terminal = Terminal(command)
    start = terminal.answer(MATCH)
    terminal.wait_for("a stroke given back", start)
    terminal.wait_for("quit):", start)

    # A line only starts at the left edge after a CR, and nothing may come between the card's lines.
    whole_card = CARD.rstrip().replace(b"\n", b"\r\n")
    assert whole_card in terminal.shown, f"{command} showed:\n{terminal.shown[start:].decode()!r}"
    terminal.quit()


def expect_card_in_file():
    with open("cards.txt", "rb") as file:
        assert file.read() == CARD


for _ in range(20):
    expect_card_on_screen(f"{COMMAND} | tee cards.txt")
    expect_card_in_file()

# It's the same whether the other program writes at once, late, or a line at a time.
TRICKLE = "while IFS= read -r line; do printf '%s\\n' \"$line\"; sleep 0.005; done"
os.mkfifo("named_pipe")
for command in [
    COMMAND,
    f"{COMMAND} | cat",
    f"{COMMAND} 2>&1 | cat",
    f"{COMMAND} | (sleep 1; cat)",
    f"{COMMAND} | sed -u ''",
    f"{COMMAND} | {TRICKLE}",
    f"cat named_pipe & {COMMAND} > named_pipe",
]:
    expect_card_on_screen(command)

# After a piped card, a mistake brings the match question back, and Ctrl-D is a normal end.
terminal = Terminal(f"({COMMAND}; echo $? > exit_code) | tee cards.txt")
terminal.answer(MATCH)
start = terminal.answer([("a stroke given back", "t")])
terminal.wait_for("The choices are: singles; fourball; quit\r\nMatch (", start)
terminal.quit(b"\x04")
expect_card_in_file()
with open("exit_code") as file:
    assert file.read() == "0\n"

# With the cards in a file, there are still Tab and the menus.
terminal = Terminal(f"{COMMAND} > cards.txt")
menu = [("quit):", "l"), ("Which one?", "sing")]
terminal.wait_for("quit):", terminal.answer(menu + MATCH[1:-1] + [(MATCH[-1][0], "w\t")]))
terminal.quit()
expect_card_in_file()
