"""Makes FASTQ records and files for the scripts. `number` is a file's number, 1 or 2."""
import random

BASES = bytes(b"ACGT"[byte % 4] for byte in range(256))
QUALITIES = bytes(33 + byte % 41 for byte in range(256))


def record(header, bases=b"ACGT", qualities=None):
    return b"@%s\n%s\n+\n%s\n" % (header.encode(), bases, qualities or b"F" * len(bases))


def records(names, number, bases=b"ACGT"):
    """A file with a record for each name, which is marked with the file's number."""
    return b"".join(record(f"{name}/{number}", bases) for name in names)


def numbered(indexes, number, bases=b"ACGT"):
    """The same, with names such as r0."""
    return records((f"r{index}" for index in indexes), number, bases)


def record_of_size(size):
    """A record has from 7 to 8,192 bytes."""
    return record("a" if size % 2 else "a ", b"A" * ((size - 7) // 2))


def machine_record(index, number, length):
    """A record with the long header that a sequencing machine gives."""
    header = f"A00123:45:HXXXXDSX7:1:1101:{index:08} {number}:N:0:ACGTACGT"
    return record(header, ("ACGT"[index % 4] * length).encode())


def random_reads(count, number):
    """A list of records, which pack to about half of their size."""
    rng = random.Random(number)

    def random_line(letters):
        return rng.randbytes(150).translate(letters)

    return [
        record(f"r{index}/{number}", random_line(BASES), random_line(QUALITIES))
        for index in range(count)
    ]
