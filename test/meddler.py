"""Loads meddle.c into the program. That file says what each setting does."""
import os

from harness import run


def build():
    source = os.path.join(os.path.dirname(os.path.abspath(__file__)), "meddle.c")
    run("cc", "-shared", "-fPIC", "-o", "meddle.so", source, "-ldl")


def environment(module, at, **settings):
    """Returns the environment for a run that steps in at call number `at` of src/MODULE.c."""
    open("calls", "w").close()
    settings |= {"in": f"/src.{module}.", "at": at}
    variables = {f"MEDDLE_{name.upper()}": str(value) for name, value in settings.items()}
    return {**os.environ, "LD_PRELOAD": "./meddle.so", **variables}


def calls():
    """Returns the names of the calls that the module made in that run."""
    with open("calls") as file:
        return file.read().split()
