"""Writes reports from the format that README.md gives. The scripts beside this use it."""
import hashlib
import json


def short_hash(text):
    return hashlib.sha256(text.encode()).hexdigest()[:32]


def observation(author, building, fact, saw=(), other_ids=()):
    stamp = {"author": author, "clock": "2027-01-07 09:00 UTC", "salt": 1}
    joined = {"other_ids": other_ids} if other_ids else {}
    content = json.dumps([building, fact, saw, *stamp.values(), *joined.values()], separators=(",", ":"))
    return {"id": short_hash(content), "building": building, "fact": fact, "saw": saw, "stamp": stamp, **joined}


def write_report(path, version, observations):
    checksum = short_hash("".join(each["id"] for each in observations))
    with open(path, "w") as file:
        json.dump({"damage_form": version, "checksum": checksum, "observations": observations}, file)
