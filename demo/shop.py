import math
import sys

class Shop:
    def __init__(self):
        # #region setup
        self.till = 0
        self.sold = []
        # #endregion

    def sell(self, item):
        self.check(item)
        self.sold.append(item)
        if item.price > 0:
            self.till += item.price
            self.round_up()
            self.save()
