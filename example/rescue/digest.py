"""Mails the coordinator a weekly count of the animals in foster care."""
import smtplib
from os import environ

with open(environ["FOSTER_SHEET"]) as sheet:
    count = len(sheet.readlines()) - 1

coordinator = environ.get("COORDINATOR") or "coordinator@rescue.example"
with smtplib.SMTP(environ["SMTP_HOST"], int(environ.get("SMTP_PORT", 25))) as server:
    server.sendmail(coordinator, coordinator, f"{count} animals are in foster care.")
