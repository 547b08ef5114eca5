# files: adviser/contents.py
