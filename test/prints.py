"""Reads back a print for the scripts here. It shares no code with the program, and isn't a test."""
import math
import mmap
import struct
from fractions import Fraction

WIDTH, HEIGHT, STRIP_OFFSETS, ROWS_PER_STRIP = 256, 257, 273, 278


def nearest_dot(position):
    """Of two dots that are equally near, this is the left one."""
    return math.ceil(position - Fraction(1, 2))


def between_marks(edge):
    return edge.index(b"\0\xff") + 1, edge.rindex(b"\xff\0") + 1


class Print:
    """A TIFF or a BigTIFF. Its cuts are found as an installer would find them, by the crop marks."""

    def __init__(self, path):
        with open(path, "rb") as file:
            self.tiff = mmap.mmap(file.fileno(), 0, access=mmap.ACCESS_READ)
        self.is_big = self.tiff[:8] == b"II+\0\x08\0\0\0"
        assert self.is_big or self.tiff[:4] == b"II*\0"

        [self.width], [self.height] = self.field(WIDTH), self.field(HEIGHT)
        self.strips, [self.strip_rows] = self.field(STRIP_OFFSETS), self.field(ROWS_PER_STRIP)
        assert self.row_offset(0) + self.height * self.width * 3 == len(self.tiff)
        assert self.row_offset(self.height - 1) + self.width * 3 == len(self.tiff)

        first_column = bytes(self.tiff[self.row_offset(y)] for y in range(self.height))
        self.left, self.right = between_marks(self.dots(self.height - 1, 0, self.width)[::3])
        self.top, self.bottom = between_marks(first_column)
        self.trimmed_size = (self.right - self.left, self.bottom - self.top)

    def field(self, tag):
        """Returns the numbers in a field whose values are offsets or have 32 bits."""
        word, count_type = ("Q", "Q") if self.is_big else ("I", "H")
        word_size, entry = struct.calcsize(word), struct.Struct(f"<HH{word}{word}")
        [directory] = struct.unpack_from(f"<{word}", self.tiff, word_size)
        [entries] = struct.unpack_from(f"<{count_type}", self.tiff, directory)
        first = directory + struct.calcsize(count_type)
        for at in range(first, first + entries * entry.size, entry.size):
            found, kind, count, value = entry.unpack_from(self.tiff, at)
            if found == tag:
                numbers = struct.Struct(f"<{count}" + {4: "I", 16: "Q"}[kind])
                is_inline = numbers.size <= word_size
                return numbers.unpack_from(self.tiff, at + 4 + word_size if is_inline else value)
        raise AssertionError(f"field {tag} is missing")

    def row_offset(self, y):
        assert 0 <= y < self.height
        return self.strips[y // self.strip_rows] + y % self.strip_rows * self.width * 3

    def dots(self, y, left, right):
        row = self.row_offset(y)
        return self.tiff[row + left * 3 : row + right * 3]

    def trimmed_row(self, y):
        return self.dots(self.top + y, self.left, self.right)

    def trimmed_rows(self):
        return [self.trimmed_row(y) for y in range(self.bottom - self.top)]

    def margins(self):
        """Returns how far the left, top, right and bottom cuts are from the print's edges."""
        return self.left, self.top, self.width - self.right, self.height - self.bottom
