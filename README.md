# What Canceling Really Saves

An HTTP service on Postgres. It follows the perks and discounts that link a family's subscriptions,
and shows what a cancellation would save once everything that depends on it unravels.
