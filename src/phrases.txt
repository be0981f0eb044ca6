# Each line is KIND: PHRASE. Case, spacing and hyphens don't matter, and only whole words match.
# Where phrases overlap in a slip, the longest decides.

# A heading, which may have an ordinal before it or a label after it: "2nd Layer", "Layer B".
layer: layer
layer: excess layer
layer: excess of loss layer

# These share terms among the layers: "All layers:", "Reinstatements for each layer: 1".
all: all layers
all: each layer

attachment: attachment
attachment: attachment point
attachment: attaches at
attachment: attaching at
attachment: excess
attachment: excess of
attachment: in excess of
attachment: xs
attachment: retention
attachment: deductible
attachment: priority

limit: limit
limit: limits
limit: limit of liability
limit: limit of indemnity
limit: occurrence limit
limit: to pay up to

aggregate: aggregate
aggregate: aggregate limit
aggregate: aggregate limits
aggregate: aggregate limit of liability
aggregate: aggregate limit of indemnity
aggregate: aggregate loss limit
aggregate: aggregate loss limits
aggregate: aggregate loss limit of liability
aggregate: aggregate loss limit of indemnity
aggregate: annual aggregate
aggregate: annual aggregate limit
aggregate: annual aggregate limits
aggregate: annual limit
aggregate: annual limits
aggregate: annual limit of liability
aggregate: annual limit of indemnity
aggregate: aal

reinstatements: reinstatement
reinstatements: reinstatements
reinstatements: reinstatement provision
reinstatements: reinstatement provisions
reinstatements: number of reinstatements

# These hold a shorter phrase from above, but mean something else.
ignore: aggregate deductible
ignore: annual aggregate deductible
ignore: aggregate retention
ignore: annual aggregate retention
ignore: attachment date
ignore: excess of loss
ignore: reinstatement premium
ignore: sub-limit
ignore: sub-limits
ignore: sub-limit of liability
ignore: sub-limit of indemnity
ignore: time limit

# These keep the "Limit" on the next line from being taken for a time limit.
ignore: standard time
ignore: local time
ignore: greenwich mean time
