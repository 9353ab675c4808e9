#!/usr/bin/env python3
"""Checks the reports on labels that are printed from known recipes, with up to 60 plain ingredients."""
from foods import Food
from report_checker import check_drawn_foods

if __name__ == "__main__":
    check_drawn_foods(Food, honest_count=150, wrong_count=80, largest=(60, 15))
