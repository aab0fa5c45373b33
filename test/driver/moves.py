"""Moves as a save has them."""
TO_THE_CHAPEL = [
    {"walk": "inn"},
    {"strike": ["copper_pan", 4]},
    {"walk": "mill"},
    {"strike": ["wheel", 1]},
    {"walk": "chapel"},
]
