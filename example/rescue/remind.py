"""Reminds each foster of their animal's next visit to the vet."""
import csv
import os
import smtplib
from datetime import date
from urllib.request import Request, urlopen

import config


def send_mail(address, text):
    with smtplib.SMTP(config.SMTP_HOST, config.SMTP_PORT) as server:
        if config.SMTP_USER:
            server.login(config.SMTP_USER, config.SMTP_PASSWORD)
        server.sendmail("fosters@rescue.example", address, text)


def send_text(phone, text):
    headers = {"Authorization": f"Bearer {os.getenv('SMS_TOKEN')}"}
    urlopen(Request(f"https://sms.example/{phone}", text.encode(), headers))


def main():
    with open(config.FOSTER_SHEET) as sheet:
        for foster in csv.DictReader(sheet):
            if (date.fromisoformat(foster["visit"]) - date.today()).days not in config.REMIND_DAYS:
                continue
            text = f"{foster['animal']} sees the vet on {foster['visit']}."
            if os.getenv("DRY_RUN"):
                print(text)
                continue
            send_mail(foster["email"], text)
            if config.SMS_ENABLED:
                send_text(foster["phone"], text)


if __name__ == "__main__":
    main()
