#!/usr/bin/env python3
"""Audits what the built program prints for 1,000 random trips, timed to the minute.

400 of the first 600 are of ordinary size. The rest are shrunk, so that stops and savings are a few
minutes long. 100 of each size are delivery rounds, which have many docks and usually two valid
plans. The other 400 are of the same kinds, with days, a weekly limit or both.
"""
from audit import audit_all
from trip_makers import by_the_week, random_round, random_trip

kinds = [(random_trip, 60)] * 300 + [(random_trip, 4)] * 100
kinds += [(random_round, 60)] * 100 + [(random_round, 4)] * 100
kinds += [(by_the_week, 60)] * 300 + [(by_the_week, 4)] * 100

# The trips have to lead to each kind of margin, fault and verdict.
phrases = [
    "to the driving limit",
    "to the shift limit",
    "to the limit between breaks",
    "none left under the driving limit",
    "none left under the shift limit",
    "none left under the limit between breaks",
    "to the weekly limit",
    "past the weekly limit",
    "none left under the weekly limit",
    "passes the weekly limit",
    " (restart)",
    "day 2 Mon",
    "lot fills in",
    "lot is FULL",
    "no notes on this lot",
    "dock opens in",
    "dock closes in",
    "dock is always open",
    "listed as full",
    "longer than that dock allows",
    "stranded",
    "no valid itinerary",
    "Only the new plan",
    "at the same time",
    "earlier.",
    " 0:01 later than the old one",
    "later than the old one.\nThe new plan starts work",
]
audit_all(kinds, phrases)
