# subexpr

A Stet package that finds repeated work in expression trees and gives it local names at safe places, and inlines needless names again.
