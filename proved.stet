// Stet looks for a file of this name, and proves and publishes the modules that it imports. Nothing
// else imports source_claims.stet, so without this a release would leave those claims out.
import ./source_claims
