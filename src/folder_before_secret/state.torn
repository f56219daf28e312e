
3357647106 2201 people.rowsboO‚vky ù¬X y(vÉ”éƒ×O	©†Hb&™_7¶yÃ‹³æ&ÿù¬X «‘;P3Zœ%•KVÔ‡ž©ñÔx