# submetric

Finds hand-copied formulas in report definitions, and replaces them with official metric names.
