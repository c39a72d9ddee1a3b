"""The Python side of pricing.stet: blended rates and pay, in exact decimal arithmetic.

A blended rate such as 50/3 has no exact decimal. So every amount is kept as a numerator over one
common denominator, and is divided only when it's rounded.
"""
from decimal import Context, Decimal, DivisionByZero, Inexact, InvalidOperation, localcontext

from stet import Price, Priced

CENT = Decimal("0.01")
RATE_STEP = Decimal("0.0001")

# Stet's decimals count their steps in 64 bits, and a larger one doesn't reach it intact.
MAX_STEPS = 2**63 - 1

# An operation that would lose a digit raises an exception.
EXACT = Context(prec=80, traps=[Inexact, InvalidOperation, DivisionByZero])


def price_week(work, earned, discretionary):
    with localcontext(EXACT):
        bonuses = sum(earned + discretionary, Decimal(0))
        minutes = sum(item.minutes for item in work)
        if minutes == 0:
            return Priced(blended_rate=None, prices=[], gross=bonuses)

        # These hourly rates are numerators over `minutes`. Each minute earns its own job's rate,
        # and the part of the multiplier above 1 earns the blended rate.
        blended = sum(item.rate * item.minutes for item in work) + 60 * sum(earned)
        hourly = [item.rate * minutes + (item.multiplier - 1) * blended for item in work]

        earnings = [rate * item.minutes for rate, item in zip(hourly, work)]
        wages = divide_half_up(sum(earnings), 60 * minutes, CENT)
        amounts = share_cents(earnings, 60 * minutes, wages)

        return Priced(
            blended_rate=divide_half_up(blended, minutes, RATE_STEP),
            prices=[
                Price(hourly=divide_half_up(rate, minutes, RATE_STEP), amount=amount)
                for rate, amount in zip(hourly, amounts)
            ],
            gross=wages + bonuses,
        )


def divide_half_up(numerator, denominator, step):
    """Returns the multiple of `step` that's nearest to the quotient, which isn't negative."""
    steps, remainder = divmod(numerator, denominator * step)
    if 2 * remainder >= denominator * step:
        steps += 1
    if steps > MAX_STEPS:
        raise OverflowError("a rate or an amount is too large")
    return steps * step


def share_cents(numerators, denominator, total):
    """Rounds each quotient to a cent, so that together they make `total`.

    All are rounded down, and the cents left over go to those that lost the most. Rounding each by
    itself would let the gross depend on how the same pay was split into lines, and that would show
    up as a loss to the clock.
    """
    parts = [divmod(numerator, denominator * CENT) for numerator in numerators]
    amounts = [cents * CENT for cents, _ in parts]
    cents_left = int((total - sum(amounts)) / CENT)
    by_remainder = sorted(range(len(parts)), key=lambda index: parts[index][1], reverse=True)
    for index in by_remainder[:cents_left]:
        amounts[index] += CENT
    return amounts
