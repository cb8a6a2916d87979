"""What the Python scripts share. Whatever they start is killed when they end."""
import atexit, os, select, subprocess, time, tty, zlib

PROGRAM = os.environ["PROGRAM"]


def start(arguments, output, **options):
    process = subprocess.Popen([PROGRAM, *arguments], stdout=open(output, "w"), **options)
    atexit.register(lambda: (process.kill(), process.wait()))
    return process


def run(*arguments, timeout=60):
    """Returns the exit code, the output and the errors."""
    ended = subprocess.run([PROGRAM, *arguments], capture_output=True, text=True, timeout=timeout)
    return ended.returncode, ended.stdout, ended.stderr


def done(*lines):
    return 0, "".join(f"{line}\n" for line in lines), ""


def refused(reason):
    return 2, "", f"countdown: {reason}\n"


def expect(found, wanted):
    assert found == wanted, (found, wanted)


def wait_until(condition):
    deadline = time.monotonic() + 60
    while not condition():
        assert time.monotonic() < deadline, "timed out"
        time.sleep(0.02)


def write_list(path, numbers):
    with open(path, "w") as file:
        file.writelines(f"LE-{n:04}\n" for n in numbers)


class Rack:
    """A simulated rack that has been switched on. An option that's None is left to the program."""

    def __init__(self, name, slots, seed=7, noise=0, **options):
        flags = []
        for option, value in {"seed": seed, "noise": noise, **options}.items():
            if value is not None:
                flags += [f"--{option}", str(value)]
        self.name = name
        self.consoles = [f"{name}/slot{n + 1}" for n in range(len(slots))]
        self.process = start(["rack", name, *flags, *slots], f"{name}.out")
        wait_until(lambda: self.output().startswith("The rack is on"))

    def output(self):
        return open(f"{self.name}.out").read()

    def stop(self):
        self.process.terminate()
        self.process.wait(60)


class Console:
    """A pseudo-terminal on which a script plays a unit."""

    def __init__(self, name, chip="0000000a"):
        self.name, self.chip, self.boots = name, chip, 0
        self.line, device = os.openpty()
        tty.setraw(device)
        os.symlink(os.ttyname(device), name)

    def print(self, text):
        os.write(self.line, text.encode())

    def say(self, words):
        body = f"{self.chip} {self.boots} {words}"
        self.print(f"${body}*{zlib.crc32(body.encode()):08x}\r\n")

    def read(self, wait):
        return os.read(self.line, 4096).decode() if select.select([self.line], [], [], wait)[0] else ""

    def await_text(self, text):
        received, deadline = "", time.monotonic() + 60
        while text not in received:
            assert time.monotonic() < deadline, f"never sent {text!r}"
            received += self.read(1)

    def boot_to_memory(self):
        self.boots += 1
        self.print("Laser engraver boot ROM\r\n")
        if self.chip != "unknown":
            self.say("rom")
        self.print("Checking memory banks\r\n")

    def boot_to_menu(self, words):
        self.boot_to_memory()
        self.print("Loading firmware image\r\nPress ESC for the service menu\r\n")
        self.await_text("\x1b")
        self.say(words)


def silent_console(name):
    os.symlink(os.ttyname(os.openpty()[1]), name)
    return name


def prepare_station(ledger, *arguments, numbers=100):
    """Makes the day's list, and the ledger if there's none, and returns the station's command."""
    if not os.path.exists(ledger):
        expect(run("init", ledger), done())
    write_list("today", range(1, numbers + 1))
    return ["station", "--ledger", ledger, "--serials", "today", *arguments]


def start_station(ledger, *arguments, numbers=100, **options):
    """Returns once it answers. Its output goes to LEDGER.out."""
    station = start(prepare_station(ledger, *arguments, numbers=numbers), f"{ledger}.out", **options)
    wait_until(lambda: run("status", ledger)[0] == 0)
    return station
