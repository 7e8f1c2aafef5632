# files: legacy/letter_count.py
