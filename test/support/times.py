"""Times of day, as the server takes them."""


def clock(minute):
    """Writes that many minutes after midnight, such as 09:05."""
    return f"{minute // 60:02}:{minute % 60:02}"
