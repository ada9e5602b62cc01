"""How the scripts run the built program. This isn't a script itself, so it has no #! line."""
import os
import subprocess


class Store:
    def __init__(self, path="store", timeout=60):
        self.path, self.timeout = path, timeout

    def command(self, *arguments):
        return [os.environ["PROGRAM"], self.path, *map(str, arguments)]

    def attempt(self, *arguments, input=""):
        """Runs a command, and returns its result, however it ends."""
        command = self.command(*arguments)
        return subprocess.run(
            command, input=input, text=True, capture_output=True, timeout=self.timeout
        )

    def run(self, *arguments, input=""):
        """Runs a command that has to succeed, and returns what it prints."""
        result = self.attempt(*arguments, input=input)
        outcome = (result.returncode, result.stderr)
        assert outcome == (0, ""), (arguments, outcome)
        return result.stdout

    def start(self, *arguments):
        """Starts a command, with pipes to its input and from its output."""
        pipes = dict(stdin=subprocess.PIPE, stdout=subprocess.PIPE, text=True)
        return subprocess.Popen(self.command(*arguments), **pipes)


def ask(lookup, key):
    """The line with which an open lookup answers."""
    lookup.stdin.write(key + "\n")
    lookup.stdin.flush()
    return lookup.stdout.readline()


def fields(text):
    """The numbers that check, versions, shrink or --stats prints, by name."""
    return {name: int(value) for name, value in (line.split(": ") for line in text.splitlines())}
