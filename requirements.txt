# files: python/last_lot.py
