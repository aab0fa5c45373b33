"""Records what the built page plays."""
import array
import base64
import json
import pathlib

RECORDER = pathlib.Path(__file__).with_name("recorder.js").read_text()


def record(site, save, clicks, seconds):
    """Opens a saved game, and returns the left and right channels as buttons are clicked."""
    channels = site.reset_and_visit(save, RECORDER, f"record({json.dumps(clicks)}, {seconds})")
    return [array.array("f", base64.b64decode(text)) for text in channels]
