"""Takes the program's PNGs apart, for the scripts beside it."""
import collections
import struct
import zlib

Picture = collections.namedtuple("Picture", "width height bits palette rows")


def decode(png):
    """Checks every checksum and the printed size. The rows that it returns are still packed."""
    assert png[:8] == b"\x89PNG\r\n\x1a\n"
    chunks, at = {}, 8
    while at < len(png):
        size, kind = struct.unpack_from(">I4s", png, at)
        end = at + 8 + size
        assert struct.unpack_from(">I", png, end)[0] == zlib.crc32(png[at + 4:end])
        chunks.setdefault(kind, []).append(png[at + 8:end])
        at = end + 4
    assert list(chunks) == [b"IHDR", b"PLTE", b"pHYs", b"IDAT", b"IEND"]

    width, height, bits = struct.unpack_from(">IIB", chunks[b"IHDR"][0])
    per_metre = struct.unpack_from(">I", chunks[b"pHYs"][0])[0]
    assert round(1000 * width / per_metre) == 254 and round(1000 * height / per_metre) == 184

    data = zlib.decompress(b"".join(chunks[b"IDAT"]))
    stride = 1 + (width + 3) // 4
    assert len(data) == stride * height and not any(data[::stride])
    rows = [data[at + 1:at + stride] for at in range(0, len(data), stride)]
    return Picture(width, height, bits, chunks[b"PLTE"][0], rows)
