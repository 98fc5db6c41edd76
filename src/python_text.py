"""The Python side of python_text.stet."""
import unicodedata


def normalize(texts: list[str]) -> list[str]:
    return [unicodedata.normalize("NFKD", text) for text in texts]
