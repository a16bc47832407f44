"""Settings shared by the foster reminder scripts."""
import os


def need(name):
    value = os.environ.get(name)
    if not value:
        raise SystemExit(f"Please set {name}")
    return value


def flag(name, default=False):
    value = os.getenv(name)
    if value is None:
        return default
    return value.lower() in ("1", "true", "yes")


FOSTER_SHEET = need("FOSTER_SHEET")
SMTP_HOST = need("SMTP_HOST")
SMTP_PORT = int(os.getenv("SMTP_PORT", "587"))
SMTP_USER = os.getenv("SMTP_USER")
SMTP_PASSWORD = os.getenv("SMTP_PASSWORD")
SMS_ENABLED = flag("SMS_ENABLED")
REMIND_DAYS = [int(day) for day in os.getenv("REMIND_DAYS", "7,1").split(",")]
