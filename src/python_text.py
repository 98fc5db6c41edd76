"""The Python side of python_text.stet."""
import unicodedata


def normalize(texts: list[str]) -> list[str]:
    return [unicodedata.normalize("NFKD", text) for text in texts]


def decode_shift_jis(encoded: bytes) -> str | None:
    try:
        return encoded.decode("cp932")
    except UnicodeDecodeError:
        return None
