"""Makes FASTQ records and files for the scripts."""
import random

BASES = bytes(b"ACGT"[byte % 4] for byte in range(256))
QUALITIES = bytes(33 + byte % 41 for byte in range(256))


def random_reads(count, number):
    rng = random.Random(number)
    return [
        b"@r%d/%d\n%s\n+\n%s\n"
        % (i, number, rng.randbytes(150).translate(BASES), rng.randbytes(150).translate(QUALITIES))
        for i in range(count)
    ]
