# Pencil Marks for Strings

An HTTP service for an orchestra's library. It turns the section leaders' bowing decisions into
page-by-page copying jobs, and finds the copies that a late change has made stale.
