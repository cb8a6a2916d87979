"""What the scripts that steer a station share."""
import atexit, os, subprocess, time

PROGRAM = os.environ["PROGRAM"]


def start(arguments, output, **options):
    process = subprocess.Popen([PROGRAM, *arguments], stdout=open(output, "w"), **options)
    atexit.register(lambda: (process.kill(), process.wait()))
    return process


def run(*arguments):
    """Returns the exit code, the output and the errors."""
    ended = subprocess.run([PROGRAM, *arguments], capture_output=True, text=True, timeout=60)
    return ended.returncode, ended.stdout, ended.stderr


def done(*lines):
    return 0, "".join(f"{line}\n" for line in lines), ""


def refused(reason):
    return 2, "", f"countdown: {reason}\n"


def expect(found, wanted):
    assert found == wanted, (found, wanted)


def wait_until(condition):
    deadline = time.monotonic() + 60
    while not condition():
        assert time.monotonic() < deadline, "timed out"
        time.sleep(0.05)


def write_list(path, numbers):
    with open(path, "w") as file:
        file.writelines(f"LE-{n:04}\n" for n in numbers)


def start_rack(name, slots):
    start(["rack", name, "--seed", "7", "--noise", "0", *slots], f"{name}.out")
    wait_until(lambda: "rack is on" in open(f"{name}.out").read())
    return [f"{name}/slot{n + 1}" for n in range(len(slots))]


def silent_console(name):
    os.symlink(os.ttyname(os.openpty()[1]), name)
    return name


def start_station(ledger, *arguments, numbers=100, **options):
    """Returns once it answers. Its output goes to LEDGER.out."""
    if not os.path.exists(ledger):
        expect(run("init", ledger), done())
    write_list("today", range(1, numbers + 1))
    command = ["station", "--ledger", ledger, "--serials", "today", *arguments]
    station = start(command, f"{ledger}.out", **options)
    wait_until(lambda: run("status", ledger)[0] == 0)
    return station
