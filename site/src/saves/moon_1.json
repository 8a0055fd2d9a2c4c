{"moon":1,"journal":["hint",{"step":"northeast"},{"step":"northeast"},{"step":"northeast"},{"step":"southeast"},{"step":"southeast"},{"step":"southeast"},{"step":"northeast"},{"step":"northeast"},{"step":"southwest"},{"step":"southwest"},{"step":"northwest"},{"step":"northwest"},{"step":"northwest"},{"step":"southwest"},{"step":"southwest"},{"step":"southwest"},"hint",{"step":"wait"},{"step":"north"},{"step":"northeast"},{"step":"northeast"},{"step":"northeast"},{"step":"north"},{"step":"north"},{"step":"northeast"},{"step":"northeast"},{"step":"northeast"},{"step":"east"},{"step":"northeast"},{"step":"northeast"},{"step":"northeast"},{"step":"northeast"},{"step":"northwest"},{"step":"north"},{"step":"northeast"},{"step":"northeast"},{"step":"northeast"},{"step":"northeast"},{"step":"northeast"},{"step":"southwest"},{"step":"southwest"},{"step":"southwest"},{"step":"southwest"},{"step":"southwest"},{"step":"southwest"},{"step":"west"},{"step":"southwest"},{"step":"southwest"},{"step":"southwest"},{"step":"southwest"},{"step":"southwest"},{"step":"south"},{"step":"southeast"},{"step":"southeast"},{"step":"southwest"},{"step":"southwest"},{"step":"southwest"},{"step":"south"},{"step":"southwest"},{"step":"southwest"},"hint",{"step":"east"},{"step":"east"},{"step":"east"},{"step":"northeast"},{"step":"southeast"},{"step":"southeast"},{"step":"southeast"},{"step":"wait"},{"step":"east"},{"step":"east"},{"step":"east"},{"step":"east"},{"step":"southeast"},{"step":"east"},{"step":"northeast"},{"step":"east"},{"step":"northeast"},{"step":"northeast"},{"step":"east"},{"step":"east"},{"step":"east"},{"step":"southeast"},{"step":"southeast"},{"step":"southeast"},{"step":"southeast"},{"step":"southeast"},{"step":"southeast"},{"step":"northeast"},{"step":"northeast"},{"step":"northeast"},{"step":"northeast"},{"step":"northwest"},{"step":"north"},{"step":"north"},{"step":"northwest"},{"step":"northwest"},{"step":"southwest"},{"step":"southwest"},{"step":"west"},{"step":"northwest"},{"step":"southwest"},{"step":"southwest"},{"step":"southeast"},{"step":"southeast"},{"step":"southwest"},{"step":"southwest"},{"step":"southwest"},{"step":"southwest"},{"step":"southwest"},{"step":"southwest"},{"step":"south"},{"step":"southeast"},{"step":"south"},{"step":"southeast"},{"step":"southeast"},{"step":"south"},{"step":"southwest"},{"step":"southwest"},{"step":"southwest"},"hint",{"step":"west"},{"step":"west"},{"step":"west"},{"step":"southwest"},{"step":"northwest"},{"step":"west"},{"step":"west"},{"step":"west"},{"step":"northwest"},{"step":"northwest"},{"step":"northwest"},{"step":"northwest"},{"step":"northwest"},{"step":"northwest"},{"step":"west"},{"step":"northwest"},{"step":"northwest"},{"step":"northwest"},{"step":"northwest"},{"step":"northwest"},{"step":"northwest"},{"step":"northwest"},{"step":"west"},{"step":"northwest"},{"step":"southwest"},{"step":"southwest"},{"step":"southwest"},{"step":"northwest"},{"step":"west"},{"step":"southwest"},{"step":"northwest"},{"step":"southwest"},{"step":"southwest"},{"step":"west"},{"step":"southwest"},{"step":"southwest"},{"step":"northwest"},{"step":"northwest"},{"step":"northwest"},{"step":"northwest"},{"step":"northwest"},{"step":"north"},{"step":"south"},{"step":"wait"},{"step":"southeast"},{"step":"wait"},{"step":"wait"},{"step":"northwest"},{"step":"west"},{"step":"northwest"},{"step":"wait"},{"step":"wait"},{"step":"wait"},{"step":"wait"},{"step":"west"},{"step":"west"},{"step":"northwest"},{"step":"southwest"},{"step":"wait"},{"step":"wait"},{"step":"west"},{"step":"west"},{"step":"west"},{"step":"southwest"},{"step":"southeast"},{"step":"southeast"},{"step":"southeast"},{"step":"southeast"},{"step":"southeast"},{"step":"south"},{"step":"west"},{"step":"northwest"},{"step":"northwest"},{"step":"southwest"},{"step":"south"},{"step":"southwest"},{"step":"southwest"},{"step":"southwest"},{"step":"southwest"},{"step":"southwest"},"hint",{"step":"southeast"},{"step":"southeast"},{"step":"southeast"},{"step":"southeast"},{"step":"southeast"},{"step":"southeast"},{"step":"southeast"},{"step":"southeast"},{"step":"east"},{"step":"east"},{"step":"southeast"},{"step":"southeast"},{"step":"southeast"},{"step":"southeast"},{"step":"southeast"},{"step":"southeast"},{"step":"southeast"},{"step":"southeast"},{"step":"southeast"},{"step":"southeast"},{"step":"east"},{"step":"east"},{"step":"east"},{"step":"southeast"},{"step":"northeast"},{"step":"southeast"},{"step":"southeast"},{"step":"southeast"},{"step":"southeast"},{"step":"northeast"},{"step":"east"},{"step":"southeast"},{"step":"southeast"},{"step":"southeast"},{"step":"wait"},{"step":"east"},{"step":"northeast"},{"step":"southeast"},{"step":"northeast"},{"step":"east"},{"step":"northeast"},{"step":"east"},{"step":"northeast"},{"step":"northeast"},{"step":"northwest"},{"step":"northwest"},{"step":"northwest"},{"step":"west"},{"step":"east"},{"step":"southeast"},{"step":"southeast"},{"step":"northeast"},{"step":"northeast"},{"step":"northeast"},{"step":"northeast"},{"step":"north"},{"step":"northeast"},{"step":"northeast"},{"step":"northeast"},{"step":"northeast"},{"step":"northeast"},{"step":"northwest"},{"step":"northeast"},{"step":"northeast"},{"step":"northeast"},{"step":"northeast"},{"step":"northeast"},{"step":"north"},"hint",{"step":"southeast"},{"step":"northeast"},{"step":"southeast"},{"step":"east"},{"step":"east"},{"step":"east"},{"step":"east"},{"step":"southeast"},{"step":"northeast"},{"step":"northeast"},{"step":"east"},{"step":"east"},{"step":"northeast"},{"step":"northeast"},{"step":"northeast"},{"step":"northeast"},{"step":"north"},{"step":"northeast"},{"step":"northeast"},{"step":"northwest"},{"step":"north"},{"step":"north"},{"step":"northwest"},{"step":"northeast"},{"step":"north"},{"step":"north"},{"step":"north"},{"step":"north"},{"step":"north"},{"step":"north"},{"step":"northwest"},{"step":"west"},{"step":"west"},{"step":"wait"},{"step":"wait"},{"step":"wait"},{"step":"north"},{"step":"northeast"},{"step":"northeast"},{"step":"northeast"},{"step":"northeast"},{"step":"northeast"},{"step":"northeast"},{"step":"northeast"},{"step":"southwest"},{"step":"southwest"},{"step":"southwest"},{"step":"southwest"},{"step":"northwest"},{"step":"northwest"},{"step":"north"},{"step":"north"},{"step":"northeast"},{"step":"north"},{"step":"northeast"},{"step":"northeast"},{"step":"northeast"},{"step":"northeast"},{"step":"northeast"},{"step":"northwest"},{"step":"northwest"},{"step":"northeast"},{"step":"northeast"},{"step":"north"},{"step":"north"},{"step":"north"},{"step":"north"},{"step":"north"},{"step":"northeast"},{"step":"northeast"},{"step":"northeast"},"hint",{"step":"wait"},{"step":"wait"},{"step":"wait"},{"step":"north"},{"step":"northeast"},{"step":"northwest"},{"step":"northwest"},{"step":"northwest"},{"step":"northwest"},{"step":"northwest"},{"step":"south"},{"step":"southeast"},{"step":"southeast"},{"step":"southeast"},{"step":"southwest"},{"step":"southeast"},{"step":"southeast"},"hint",{"step":"south"},{"step":"south"},{"step":"south"},{"step":"southwest"},{"step":"southwest"},{"step":"southwest"},{"step":"south"},{"step":"southwest"},{"step":"southwest"},{"step":"southwest"},{"step":"southwest"},{"step":"southwest"},{"step":"southwest"},{"step":"south"},{"step":"south"},{"step":"southwest"},{"step":"south"},{"step":"south"},{"step":"south"},{"step":"south"},{"step":"southeast"},{"step":"southeast"},{"step":"southeast"},{"step":"southwest"},{"step":"south"},{"step":"southeast"},{"step":"southeast"},{"step":"southeast"},{"step":"southeast"},{"step":"southeast"},{"step":"southeast"},{"step":"southeast"},{"step":"south"},{"step":"southwest"},{"step":"southwest"},{"step":"south"},{"step":"south"},{"step":"south"},{"step":"southeast"},{"step":"southeast"},{"step":"southeast"},{"step":"south"},{"step":"south"},{"step":"south"},{"step":"south"},{"step":"south"},{"step":"south"},{"step":"south"},{"step":"south"},{"step":"south"},{"step":"southwest"},{"step":"southwest"},{"step":"southwest"},{"step":"southwest"},{"step":"southwest"},{"step":"southwest"},{"step":"southwest"},{"step":"south"},{"step":"south"},{"step":"southwest"},{"step":"southwest"},{"step":"south"},{"step":"southwest"},{"step":"southwest"},{"step":"south"},{"step":"southeast"},{"step":"southeast"},{"step":"southwest"},{"step":"southwest"},{"step":"southeast"},{"step":"southeast"},{"step":"southeast"},{"step":"northeast"},{"step":"northeast"},{"step":"northeast"},{"step":"east"},{"step":"southwest"},{"step":"southwest"},{"step":"southwest"},{"step":"southwest"},{"step":"northwest"},{"step":"north"},{"step":"northwest"},{"step":"north"},{"step":"north"},{"step":"northeast"},{"step":"north"},{"step":"northeast"},{"step":"north"},{"step":"northeast"},{"step":"northeast"},{"step":"north"},{"step":"northwest"}]}
