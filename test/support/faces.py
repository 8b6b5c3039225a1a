"""What a working clock shows. A spot is a digit's place from the left, and its bar's usual letter."""
import itertools

DIGITS = "abcdef bc abdeg abcdg bcfg acdfg acdefg abc abcdefg abcdfg".split()
SPOTS = list(itertools.product(range(4), "abcdefg"))


def clock(time):
    return f"{time // 60 % 24:02}:{time % 60:02}"


def lit(time):
    shown = clock(time).replace(":", "")
    return {(place, letter) for place, letter in SPOTS if letter in DIGITS[int(shown[place])]}
