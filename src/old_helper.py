"""The Python side of old_helper.stet."""
import letter_count
from stet import OldCount


def count(answer: str) -> OldCount:
    return OldCount(kept=letter_count.strip_known(answer), total=letter_count.count(answer))
