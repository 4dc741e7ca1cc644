# Package Claim Expirations

An HTTP service that follows the expiring evidence behind advertising claims to the last dates when
each package can be printed, filled and shipped.
